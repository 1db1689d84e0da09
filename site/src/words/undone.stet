// What a press of Undo says that it took back.
import ../rules/history { Undoable }
import ../rules/life { Life }
import ../rules/years { decade_name }

pub fn undone(lived: Life, move: Undoable) -> Text {
  match move {
    :put_in(id) => "Undone: put in {lived.name_of(id)}."
    :take_out(id) => "Undone: took out {lived.name_of(id)}."
    :note(decade, _) => "Undone: your note on the {decade_name(decade)}."
  }
}
