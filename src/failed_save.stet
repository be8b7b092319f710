// A save's last sync comes after its rename, so a failing disk can leave the output in place. Each
// writer then undoes what it can, and fails with a list of what it couldn't.
part of main

table Leftover    | message: Str {
  output          | "the output was written, and couldn't be taken back"
  possible_output | "the output may have been written"
  hidden_folder   | "a hidden folder may be left beside it"
}

type FailedSave { cause: Text, left: List<Leftover> }

FailedSave is Shown {
  fn text(self) -> Text {
    @cause + @left.map(leftover => "; {leftover.message}").join("")
  }
}
