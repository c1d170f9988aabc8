// A check-in log for periodicals. The rules are in rules/, the state is in library.stet, and each
// address has a file in screens/.
import calls { CallError }
import extra/undo
import widgets/dialog
import ./library
import ./parts/frame { Frame }
import ./rules/register { Register }
import ./screens/claims
import ./screens/desk
import ./screens/log
import ./screens/publishers
import ./screens/shelf
import ./screens/sittings
import ./screens/title_page

// Neither a title nor the whole register is thrown away without asking.
claim before library.remove_title(_) { dialog.confirm returned true }
claim never uses Register.remove_title except [library.remove_title]
claim before library.replace_register(_) { dialog.confirm returned true }

// A notice only offers Undo for a step that its own change has just added.
claim before library.offer_undo(_) { undo.History.record called }

view NotFound(error: CallError) at else in Frame {
  <title>"Not found · Arrival Register"</title>
  <div class="empty">
    <h1>{error.message}</h1>
    <a href="/">"Back to the desk"</a>
  </div>
}
