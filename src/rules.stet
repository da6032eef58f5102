// The tests that every change to the saved data has to pass, whichever mutation made it. Each
// compares the State before the change with the State after it. state.stet names and applies them.
import ./roles { Role }
import ./state { Group, State }

// The person who is making the change.
pub data Actor { id: Text, role: Role }

pub fn names_are_protected(before: State, after: State, actor: Actor) -> Bool {
  actor.role is :curator or after.names.all_changes(before.names, (id, _, _) => id == actor.id)
}

pub fn catalog_is_protected(before: State, after: State, actor: Actor) -> Bool {
  is_curator = actor.role is :curator
  after.excavations.all_changes(before.excavations, (_, _, _) => is_curator)
    and after.boxes.all_changes(before.boxes, (_, _, _) => is_curator)
    and after.shelves.all_changes(before.shelves, (_, _, _) => is_curator)
}

pub fn reports_are_protected(before: State, after: State, actor: Actor) -> Bool {
  after.groups.all_changes(before.groups, (_, old_group, new_group) => match actor.role {
    :reader => false
    :specialist => is_own_or_absent(old_group, actor) and is_own_or_absent(new_group, actor)
    :curator => new_group is none or new_group?.first == old_group?.first
  })
}

fn is_own_or_absent(group: Group?, actor: Actor) -> Bool {
  group is none or group?.first.author_id == actor.id
}

// ## References
// Each can be broken from either end, by saving a row or by removing the one that it refers to.

pub fn boxes_have_excavations(before: State, after: State) -> Bool {
  State { excavations, boxes, .. } = after
  boxes.all_new_values(before.boxes, box => box.excavation_id, id => excavations.has(id))
    and excavations.all_changes(before.excavations, (id, _, _) => {
      excavations.has(id) or boxes.count_by(it => it.excavation, id) == 0
    })
}

pub fn groups_have_boxes(before: State, after: State) -> Bool {
  State { boxes, groups, .. } = after
  groups.all_new_values(before.groups, group => group.box_id, id => boxes.has(id))
    and boxes.all_changes(before.boxes, (id, _, _) => {
      boxes.has(id) or groups.count_by(it => it.box, id) == 0
    })
}
