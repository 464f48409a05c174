// Draws cables and requests for the model.
import random
import ./model { Line, Pair, Pairs, Report, Request }
import ./schemes { Scheme }

// The changes that send a crew to some pairs. A recount doesn't, and is drawn by its own test.
pub type RequestKind = cut | connect | move | repair | clear

pub fn RequestKind.request(self, feeder: Int, first: Int, count: Int, to: Int) -> Request {
  match self {
    :cut => :cut(first, count)
    :connect => :connect(feeder, first, count, to)
    :move => :move(first, count, to)
    :repair => :repair([Report { feeder: none, first, count }])
    :clear => :clear(first, count)
  }
}

pub fn draw_kind(edit rng: random.Rng) -> RequestKind {
  RequestKind.all[rng.below(RequestKind.all.size)]
}

// Draws a cable that's about half dead or bad, in runs that are often longer than a bundle.
pub fn draw_cable(edit rng: random.Rng, size: Int) -> Pairs {
  var pairs = Pairs(), highest_used = [0, 0]
  while pairs.size < size {
    is_live = rng.chance(0.5)
    unused: Pair = if rng.chance(0.25) { :bad } else { :dead }
    feeder = rng.between(1, 2)
    edit number = highest_used[feeder - 1]
    number += rng.below(3)
    for _ in 0..min(rng.between(1, 40), size - pairs.size) {
      number += 1
      pairs.push(if is_live { :live(Line { feeder, number }) } else { unused })
    }
  }

  pairs
}

// Draws a small cable of short runs, where ties are common and many groups fit nowhere.
pub fn draw_crowded_cable(edit rng: random.Rng) -> Pairs {
  var pieces = List<Pairs>(), highest_used = [0, 0]
  for _ in 0..rng.between(1, 12) {
    feeder = rng.between(1, 2)
    first = highest_used[feeder - 1] + 1
    count = rng.between(1, 4)
    highest_used[feeder - 1] += count
    pieces.push(List.filled_by(count, at => Pair.live(Line { feeder, number: first + at })))
    pieces.push(List.filled(rng.between(1, 2), if rng.chance(0.2) { Pair.bad } else { Pair.dead }))
  }

  rng.shuffle(edit pieces)
  pieces.flat_map(piece => piece)
}

// Draws where `count` pairs begin, so that they touch or cross a bundle's or a super-bundle's edge.
fn draw_start(edit rng: random.Rng, scheme: Scheme, size: Int, count: Int) -> Int {
  width = if rng.chance(0.5) { 25 } else { 25 * scheme.palette().bundles.size }
  edge = width * rng.between(0, size / width)
  max(edge + 1 - rng.between(0, count), 1)
}

// Most requests that are drawn blindly get refused, so this keeps only a few of those.
pub fn draw_requests(edit rng: random.Rng, scheme: Scheme, take pairs: Pairs) -> List<Request> {
  var requests = List<Request>(), taken = Set<Int>()
  while requests.size < 20 {
    kind = draw_kind(edit rng)

    // A repair is nearly always accepted, so at an equal share it would crowd out the other kinds.
    if kind is :repair and rng.chance(0.8) { continue }

    count = rng.between(1, if rng.chance(0.7) { 6 } else { 30 })
    first = draw_start(edit rng, scheme, pairs.size, count)
    to = if rng.chance(0.3) {
      max(first + rng.between(-count, count), 1)
    } else {
      draw_start(edit rng, scheme, pairs.size, count)
    }

    request = kind.request(rng.between(1, 2), first, count, to)
    if model.splice(pairs, edit taken, request) is some(spliced) {
      pairs = spliced
      requests.push(request)
    } else if rng.chance(0.1) {
      requests.push(request)
    }
  }

  requests
}

test "the drawn requests include accepted ones of every kind that cross a super-bundle's edge" {
  var crossing = Set<RequestKind>()
  for seed in 0..20 {
    var rng = random.new(u64(seed))
    var pairs = draw_cable(edit rng, 1300), taken = Set<Int>()
    for request in draw_requests(edit rng, :standard, pairs) {
      spliced = model.splice(pairs, edit taken, request) else continue
      if spliced[599] != pairs[599] and spliced[600] != pairs[600] {
        _ = crossing.add(match request {
          :cut(..) => :cut
          :connect(..) => :connect
          :move(..) => :move
          :repair(_) => :repair
          :clear(..) => :clear
          :recount(..) => panic("no recount is drawn here")
        })
      }

      pairs = spliced
    }
  }

  expect crossing == Set.of(RequestKind.all)
}
