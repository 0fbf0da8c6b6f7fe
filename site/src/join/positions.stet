// An index, so that a stage looks through one bottle's or one farm's records and not through all.

// Lists, for each name, the positions at which it appears.
pub fn positions_by_name(names: [Text]) -> Map<Text, List<Size>> {
  claim every name, positions in result {
    every at in positions { at < names.size and names[at] == name }
  }

  claim every _, positions in result {
    every j in 0..positions.size {
      every i in 0..j { positions[i] < positions[j] }
    }
  }

  claim every at, name in names { result.get(name) is some(positions) and positions.has(at) }

  var index = Map<Text, List<Size>>()
  for at, name in names { index.get_or_insert(name, []).push(at) }

  index
}

pub fn positions_of(index: Map<Text, List<Size>>, name: Str) -> [Size] {
  index.get(name) else return []
}

expect positions_by_name(["a", "b", "a"]).get("a") == [0, 2]
