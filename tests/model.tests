// A slow, plain version of selecting, which moves real elements around. It calls nothing of the
// package's.

pub type Small = Int where -6 <= it <= 6
pub type Stride = Int where -3 <= it <= 3 and it != 0
pub type Side = Int where 0 <= it <= 12
pub type Name = x | y | z

pub type Choice = single(Small) | stepped(Small?, Small?, Stride)
pub type Word = choice(Choice) | by_name(Name, Choice) | dots | inserted | inserted_empty

pub data Edge { size: Side, name: Name? = none }

pub data Array {
  edges: List<Edge>,

  // They're in row-major order.
  elements: List<Int>,

  // Which axis of the original array each edge came from, or none if it was inserted.
  origins: List<Int?>,

  // The positions that have been kept of each of the original array's axes.
  positions: List<List<Int>>,
}

// An array in which each element is its own offset in storage.
pub fn numbered(edges: [Edge]) -> Array {
  Array {
    edges,
    elements: List.filled_by(product(edges), offset => offset),
    origins: List<Int?>.filled_by(edges.size, axis => axis),
    positions: edges.map(edge => List.filled_by(edge.size, position => position)),
  }
}

// What there is to read of each of the original array's axes, which is nothing if an inserted axis
// is empty.
pub fn positions_to_read(array: Array) -> List<List<Int>> {
  for at, edge in array.edges {
    if edge.size == 0 and array.origins[at] is none { return List.filled(array.positions.size, []) }
  }

  array.positions
}

fn product(edges: [Edge]) -> Int {
  var total = 1
  for edge in edges { total *= edge.size }
  total
}

pub fn notation(words: [Word]) -> Text {
  texts: List<Text> = words.map(word => match word {
    :choice(choice) => choice_notation(choice)
    :by_name(name, choice) => "{name.name}={choice_notation(choice)}"
    :dots => "..."
    :inserted => "newaxis"
    :inserted_empty => "emptyaxis"
  })

  texts.join(",")
}

fn choice_notation(choice: Choice) -> Text {
  match choice {
    :single(index) => "{index}"
    :stepped(start, stop, step) =>
      "{start.map(n => "{n}") else ""}:{stop.map(n => "{n}") else ""}:{step}"
  }
}

// Returns none if the selection is an error.
pub fn select(array: Array, words: [Word]) -> Array? {
  var result = copy array, at = 0
  for word in try in_axis_order(array.edges, words) {
    match word {
      :choice(:single(index)) => {
        size = result.edges[at].size
        if index >= size or index < -size { return none }
        result = along(result, at, [index.floor_mod(size)])
        _ = result.edges.remove(at)
        _ = result.origins.remove(at)
      }
      :choice(:stepped(start, stop, step)) => {
        result = along(result, at, positions(start, stop, step, result.edges[at].size))
        at += 1
      }
      :inserted | :inserted_empty => {
        result.edges.insert(at, Edge { size: 1 })
        result.origins.insert(at, none)
        if word is :inserted_empty { result = along(result, at, []) }
        at += 1
      }
      :dots | :by_name(_, _) => panic("these were replaced")
    }
  }

  result
}

// Replaces the dots with a choice for each axis that they stand for.
pub fn in_axis_order(edges: [Edge], words: [Word]) -> List<Word>? {
  var placed = words.filter(word => word is not :by_name(_, _))
  if not placed.has(:dots) { placed.push(:dots) }
  if placed.count(word => word is :dots) > 1 { return none }

  spare = edges.size - placed.count(word => word is :choice(_))
  if spare < 0 { return none }

  dots = try placed.find(:dots)
  first = placed[..dots].count(word => word is :choice(_))
  var filler = List<Word>.filled(spare, :choice(:stepped(none, none, 1))), seen = List<Name>()
  for word in words {
    :by_name(name, choice) = word else continue
    if seen.has(name) or edges.count(edge => edge.name == name) != 1 { return none }
    seen.push(name)
    at = try edges[first..first + spare].find_where(edge => edge.name == name)
    filler[at] = :choice(choice)
  }

  placed[..dots] + filler + placed[dots + 1..]
}

// Lists every position between the bounds, and then keeps one in each step.
fn positions(start: Int?, stop: Int?, step: Int, size: Int) -> List<Int> {
  from = start.map(n => if n < 0 { n + size } else { n })
  to = stop.map(n => if n < 0 { n + size } else { n })
  all = List.filled_by(size, position => position)
  between = if step > 0 {
    all.filter(position => position >= (from else 0) and position < (to else size))
  } else {
    all.reversed().filter(position => position <= (from else size) and position > (to else -1))
  }

  between.chunks(step.abs()).map(chunk => chunk[0])
}

// Keeps these positions of one axis.
fn along(array: Array, axis: Int, kept: [Int]) -> Array {
  inner = product(array.edges[axis + 1..])
  var result = Array { ..array, elements: [] }
  result.edges[axis].size = kept.size
  if array.origins[axis] is some(origin) {
    result.positions[origin] = kept.map(position => array.positions[origin][position])
  }

  for outer in 0..product(array.edges[..axis]) {
    for position in kept {
      start = (outer * array.edges[axis].size + position) * inner
      result.elements.extend(array.elements[start..start + inner])
    }
  }

  result
}

// How a selection is written for these edges, given its text for the same ones with no names.
pub fn with_names(text: Str, edges: [Edge]) -> Text {
  if edges.is_empty() or edges.any(edge => edge.name is none) { return text }
  if text.contains("newaxis") or text.contains("emptyaxis") { return text }

  var picks = List<Text>()
  for axis, term in text.split_text(", ").list() {
    if term == ":" { continue }
    name = edges[axis].name else panic("they all have names")
    if edges.count(edge => edge.name == name) > 1 { return text }
    picks.push("{name.name}={term}")
  }

  if picks.is_empty() { "..." } else { picks.join(", ") }
}

// How the pinned selection writes its pick from each of the original array's axes.
pub fn pinned_picks(array: Array, original: [Edge]) -> List<Text> {
  is_by_name = array.origins.all(origin => origin is not none)
    and original.all(a => a.name is not none and original.count(b => b.name == a.name) == 1)

  List.filled_by(original.size, axis => {
    kept = array.positions[axis]
    pick = if array.origins.has(axis) { pinned_range(kept) } else { "{kept[0]}" }
    if is_by_name and original[axis].name is some(name) { "{name.name}={pick}" } else { pick }
  })
}

fn pinned_range(kept: [Int]) -> Text {
  last = kept.last() else return "0:0"
  step = if kept.size == 1 { 1 } else { kept[1] - kept[0] }
  if step == 1 { return "{kept[0]}:{last + 1}" }
  if step < 0 and last == 0 { "{kept[0]}::{step}" } else { "{kept[0]}:{last + step.sign()}:{step}" }
}

// What one chunk holds of an array's elements, in their order.
pub data Holding { chunk: List<Int>, offsets: List<Int>, places: List<Int>, is_whole: Bool }

// Sorts the elements into the chunks of the original array, one element at a time.
pub fn split(array: Array, original: [Edge], chunk_sizes: [Int]) -> List<Holding> {
  stored = List.filled_by(product(original), element => locate(element, original, chunk_sizes))
  var holdings = Map<List<Int>, Holding>()
  for place, element in array.elements {
    (chunk, offset) = stored[element]
    edit holding =
      holdings.get_or_insert(chunk, Holding { chunk, offsets: [], places: [], is_whole: false })
    holding.offsets.push(offset)
    holding.places.push(place)
    holding.is_whole = holding.offsets.size == stored.count(each => each.0 == chunk)
  }

  holdings.keys().sorted().map(chunk => holdings[chunk])
}

// The chunk that has this element of the original array, and the element's offset in that chunk.
fn locate(element: Int, edges: [Edge], chunk_sizes: [Int]) -> (List<Int>, Int) {
  var chunk = List<Int>(), offset = 0
  for axis, size in chunk_sizes {
    position = element / product(edges[axis + 1..]) % edges[axis].size
    chunk.push(position / size)
    offset = offset * size + position % size
  }

  (chunk, offset)
}

// What a chunk of the original array stores if its first axis changes fastest. Padding is -1.
pub fn column_major_chunk(original: [Edge], chunk_sizes: [Int], chunk: [Int]) -> List<Int> {
  var stored: List<Int> = [0]
  for axis, size in chunk_sizes {
    along_axis = List.filled_by(size, i => chunk[axis] * size + i)
    stored = along_axis.flat_map(position => stored.map(row => {
      is_padding = row == -1 or position >= original[axis].size
      if is_padding { -1 } else { row * original[axis].size + position }
    }))
  }

  stored
}
