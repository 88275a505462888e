// Mistakes in the cook's files. They're collected in a list, so that one run reports many.
pub data Place { file: Text, line: Int? = none }
pub data Problem { place: Place, message: Text }

pub fn Place.text(self) -> Text {
  if @line is some(line) { "{@file}:{line}" } else { @file }
}

pub fn Place.problem(self, message: Str) -> Problem { Problem { place: self, message } }

pub fn Problem.text(self) -> Text { "{@place.text()}: {@message}" }
