// What a look at the files has found, in the order that they were given.
import ./sheet { Sheet }

pub type Given = sheet(Sheet) | unreadable(Unreadable)

// A file or a folder that couldn't be read. One that isn't there has no location.
pub data Unreadable { name: Text, location: Text? }

pub fn Given.path(self) -> Str {
  match self {
    :sheet(tally) => tally.path()
    :unreadable(file) => file.location else file.name
  }
}

pub fn Given.contents(self) -> read Sheet? {
  if self is :sheet(tally) { tally } else { none }
}

// Whether it's a sheet's file, or a folder that the file is in.
pub fn Unreadable.holds(self, tally: Sheet) -> Bool {
  path = @location else return "/{tally.path()}".ends_with("/{@name}")
  "{tally.path()}/".starts_with("{path}/")
}

pub fn separate(take all: List<Given>) -> (List<Sheet>, List<Unreadable>) {
  var sheets = List<Sheet>(), unreadable = List<Unreadable>()
  for item in take all {
    match take item {
      :sheet(tally) => sheets.push(tally)
      :unreadable(file) => unreadable.push(file)
    }
  }

  (sheets, unreadable)
}
