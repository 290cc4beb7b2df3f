// How much of each message in a private thread has been on the screen.

// The rows of pixels from `top` up to `bottom`, counted from a message's top.
pub data Rows { top: Int, bottom: Int }

spec fn covers(parts: [Rows], row: Int) -> Bool { parts.any(it => it.top <= row < it.bottom) }

// A long message may be shown a part at a time, and in any order.
data Progress { height: Int, unshown: List<Rows> }

pub type Shown { by_number: Map<Int, Progress> = Map() }

pub fn Shown.new() -> Shown { Shown {} }

pub fn Shown.has_all_of(self, number: Int) -> Bool {
  @by_number.get(number) is some(progress) and progress.unshown.is_empty()
}

pub fn Shown.first_unshown_row(self, number: Int) -> Int {
  @by_number.get(number)?.unshown.first()?.top else 0
}

pub fn Shown.add(edit self, number: Int, height: Int, in_view: Rows) {
  if @has_all_of(number) { return }

  // A message's lines break afresh when a phone is turned, so its old rows then mean nothing.
  unshown = match @by_number.get(number) {
    some(progress) if progress.height == height => without(progress.unshown, in_view)
    else => without([Rows { top: 0, bottom: height }], in_view)
  }

  @by_number[number] = Progress { height, unshown }
}

fn without(parts: [Rows], gone: Rows) -> List<Rows> {
  claim every row: Int {
    covers(result, row) == (covers(parts, row) and not gone.top <= row < gone.bottom)
  }

  if gone.bottom <= gone.top { return parts }

  var left = List<Rows>()
  for Rows { top, bottom } in parts {
    if top < gone.top { left.push(Rows { top, bottom: min(bottom, gone.top) }) }
    if gone.bottom < bottom { left.push(Rows { top: max(top, gone.bottom), bottom }) }
  }

  left
}

test "two halves make a whole message, unless its lines have broken afresh in between" {
  (later_height, is_whole) = each((900, true), (600, false))
  var shown = Shown()
  shown.add(1, 900, Rows { top: 450, bottom: 1_000 })
  expect not shown.has_all_of(1) and shown.first_unshown_row(1) == 0
  shown.add(1, later_height, Rows { top: -100, bottom: 450 })
  expect shown.has_all_of(1) == is_whole and not shown.has_all_of(2)
}
