// Tests' names, end to end in one text, which takes far less memory than a Text for each.
import xxh

pub type Names { text: Text = "", ends: List<Size> = [] }

pub fn Names.new() -> Names { Names {} }

pub fn Names.count(self) -> Size { @ends.size }

pub fn Names.at(self, index: Int) -> Str {
  start = if index == 0 { 0 } else { @ends[index - 1] }
  @text[start..@ends[index]]
}

pub fn Names.push(edit self, name: Str) {
  @text.add(name)
  @ends.push(@text.size)
}

// Names that all differ.
pub type UniqueNames {
  names: Names = Names.new(),

  // Each name's index, by its hash. If another name has that key, it takes the next free one.
  indexes: Map<u32, Size> = Map(),
}

pub fn UniqueNames.new() -> UniqueNames { UniqueNames {} }

// Adds a name, unless it's there already, when this returns its index.
pub fn UniqueNames.add(edit self, name: Str) -> Size? {
  var key = xxh.xxh32(name)
  loop {
    index = @indexes.get_or_insert(key, @names.count())
    if index == @names.count() { break }
    if @names.at(index) == name { return index }
    key +%= 1
  }

  @names.push(name)
  none
}

pub fn UniqueNames.into_names(take self) -> Names { @names }
