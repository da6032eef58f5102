// A specialist's import of a sheet of finds.
import calls { Upload }
import server/backend { Now, Request, User }
import ../share/sheet_layout { max_bytes }
import ./access
import ./find_plan { FindPlan }
import ./preview { ShownPreview }
import ./sheet
import ./state { database }

// This saves nothing. It's a mutation because a query can't take a file.
export mutation preview(
  user: User,
  request: Request,
  now: Now,
  file: Upload<max_bytes>,
) -> ShownPreview {
  safe to repeat

  access.permit(user, :examine)
  cells = sheet.read(:finds, file.bytes)
  database.read(request, db => ShownPreview(FindPlan(db, user, now, cells).preview(cells)))
}
