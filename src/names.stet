// Refuses a name that's blank once it's tidied. Its type can't, since such a name may be saved.
import calls
import ../share/spelling { tidied }

// `saved` is what the row has now, which may stay.
pub fn check_is_not_blank(typed: Str, saved: Str?, field: Str) {
  if saved != typed and tidied(typed).is_blank() {
    fail calls.invalid("This can't be blank.", field: field)
  }
}
