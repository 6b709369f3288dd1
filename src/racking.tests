import ./samples { Across, Small, house }

const every_600 = Rafters { first_mm: 300, spacing_mm: 600 }

// The example's rails have 40 mm ends, and allow a span of 1,250 mm and an overhang of 400 mm.
fn room(left: Int, right: Int) -> Span? {
  room_for_rails(Span { left, right }, every_600, house().mounting)
}

fn mounted(left: Int, count: Int) -> Hardware {
  panels = List.filled_by(count, i => {
    Rect { left: left + i * 1_020, bottom: 0, right: left + i * 1_020 + 1_000, top: 1_600 }
  })

  var hardware = Hardware {}
  hardware.mount(Run { panels, room: Span { left: 0, right: 9_000 } }, every_600, house().mounting)
  hardware
}

fn lower_xs(points: [Point]) -> List<Int> { points.filter(at => at.y == 400).map(at => at.x) }

test "rails need two rafters, and can't reach far beyond them" {
  expect room(0, 939) is none
  expect room(0, 940) == Span { left: 0, right: 940 }
  expect room(261, 2_000) == Span { left: 500, right: 1_900 }
  expect room(-5_000, 940) == Span { left: -100, right: 940 }
}

test "five panels get two spliced rails, with feet on every other rafter" {
  hardware = mounted(100, 5)
  expect hardware.rails.map(rail => (rail.left, rail.right, rail.bottom))
    == [(60, 2_660, 380), (2_660, 5_220, 380), (60, 2_660, 1_180), (2_660, 5_220, 1_180)]
  expect lower_xs(hardware.splices) == [2_660]
  expect lower_xs(hardware.feet) == [300, 1_500, 2_700, 3_900, 5_100]
  expect lower_xs(hardware.end_clamps) == [100, 5_180]
  expect lower_xs(hardware.mid_clamps) == [1_110, 2_130, 3_150, 4_170]
}

test "a rail that would overhang too far is lengthened to the next rafter" {
  hardware = mounted(400, 1)
  expect (hardware.rails[0].left, hardware.rails[0].right) == (260, 1_540)
  expect lower_xs(hardware.feet) == [300, 1_500]
  expect hardware.mid_clamps == []
}

test "a step between feet is only cut short for a rail that it would pass over" {
  rails = [(0, 1), (2, 3), (4, 5), (6, 5), (6, 9)].map(((first, last)) => Crossing { first, last })
  expect stepped(0, 9, 2, rails) == [0, 2, 4, 6, 8, 9]
  expect stepped(0, 9, 4, rails) == [0, 3, 5, 9]
}

test "panels anywhere in the room get a supported line that stays in it" (
  left: Across,
  width: Across,
  spacing: Small,
  overhang: Small,
  offset: Across,
  size: Across,
) {
  rafters = Rafters { first_mm: 300, spacing_mm: 300 + spacing }
  mounting = Mounting { ..house().mounting, max_overhang_mm: 40 + overhang }
  clear = Span { left: left - 1_000, right: left + 1_000 + width }
  space = room_for_rails(clear, rafters, mounting) else return
  start = space.left + 40 + offset % (space.width() - 80)
  panels = Span { left: start, right: min(start + 100 + size, space.right - 40) }
  line = rail_line(panels, space, rafters, mounting)
  expect clear.left <= line.span.left and line.span.right <= clear.right
}

test "cut rails make up the line, and none is longer than those that are sold" (
  length: Across,
  stock: Across,
) {
  mounting = Mounting { ..house().mounting, rail_length_mm: 500 + stock }
  rails = cut_rails(Span { left: 7, right: 8 + length }, mounting)
  expect rails.sum(rail => rail.width()) == length + 1
  expect rails.all(rail => 0 < rail.width() <= 500 + stock)
  expect (rails.size - 1) * (500 + stock) < length + 1
}
