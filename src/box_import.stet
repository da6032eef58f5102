// A curator's import of a sheet of boxes.
import calls { Upload }
import server/backend { Request, User }
import ../share/sheet_layout { max_bytes }
import ./access
import ./box_plan { BoxPlan }
import ./preview { ShownPreview }
import ./sheet
import ./state { database }

// This saves nothing. It's a mutation because a query can't take a file.
export mutation preview(user: User, request: Request, file: Upload<max_bytes>) -> ShownPreview {
  safe to repeat

  access.permit(user, :curate)
  boxes = sheet.read(:boxes, file.bytes)
  database.read(request, db => ShownPreview(BoxPlan(db, user, boxes).preview(boxes)))
}
