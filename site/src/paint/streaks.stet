// The six clues. Each is given its streak, and fills it from tail to head and no further, so that
// its length can be trusted as well as its direction.
import browser
import ../clues { Clue }
import ../scene { Scene, streak_seconds }
import ../vector { Streak, Vector }
import ../words { caption_of }
import ./pen { Pen, scatter, xy }
import ./sea { anywhere }

// The flag and the track can lie over the tub, which is as pale as they are.
const edge_color = "rgb(46 28 16 / 0.9)"

pub fn paint_clue(pen: Pen, scene: Scene, clue: Clue) {
  (streak, color, seconds) = (scene.streak(clue), caption_of(clue).color, scene.seconds)
  match clue {
    :smoke => paint_smoke(pen, streak, color, seconds)
    :flag => paint_flag(pen, streak, color, seconds)
    :ripples => paint_ripples(pen, streak, color, seconds)
    :track => paint_track(pen, streak, color, seconds)
    :foam => paint_foam(pen, streak, color, seconds)
    :spray => paint_spray(pen, streak, color, seconds)
  }
}

// How far along its streak one of `count` evenly spaced specks has drifted, from 0 to 1.
fn drift(index: Int, count: Int, seconds: F64) -> F64 {
  (F64(index) / F64(count) + seconds / streak_seconds).floor_mod(1.0)
}

// Specks stay solid for most of the way, so that the streak has a definite end.
fn solidity(share: F64) -> F64 { min((1.0 - share) * 16.0, 1.0) }

fn jitter(index: Int, salt: Int) -> F64 { scatter(index, salt) * 2.0 - 1.0 }

fn paint_smoke(pen: Pen, streak: Streak, color: Str, seconds: F64) {
  for (offset, shade) in [(xy(3.0, 5.0), "rgb(10 30 50 / 0.1)"), (Vector {}, color)] {
    for i in 0..34 {
      share = drift(i, 34, seconds)
      at = streak.at(share, aside: jitter(i, 30) * 8.0 * share) + offset
      size = 3.0 + share * (7.0 + 5.0 * scatter(i, 31))

      // A puff is wide, so it thins out as its front reaches the end, and not its middle.
      front = share + 0.6 * size / streak.span().length()
      pen.faded(solidity(front) * (0.9 - 0.35 * share), () => pen.disc(at, size, shade))
    }
  }
}

// A place on one edge of the pennant, which flutters in the middle while its ends stay true.
fn flag_edge(streak: Streak, share: F64, side: F64, seconds: F64) -> Vector {
  wave = (share * streak.span().length() / 13.0 - seconds * 7.0).sin()
  streak.at(share, aside: wave * 14.0 * share * (1.0 - share) + side * (9.0 - 8.0 * share))
}

fn paint_flag(pen: Pen, streak: Streak, color: Str, seconds: F64) {
  stripes = List.filled_by(7, stripe => {
    shares = List.filled_by(5, i => F64(stripe * 4 + i) / 28.0)
    shares.map(share => flag_edge(streak, share, 1.0, seconds))
      + shares.reversed().map(share => flag_edge(streak, share, -1.0, seconds))
  })

  pen.placed(xy(3.0, 5.0), 0.0, () => {
    for stripe in stripes { pen.polygon(stripe, "rgb(4 24 48 / 0.18)") }
  })

  for stripe in stripes { pen.line(stripe, edge_color, 3.5) }
  for i, stripe in stripes {
    pen.polygon(stripe, if i % 2 == 0 { color } else { "#fff1e6" })
  }

  pen.line([streak.at(0.0, aside: -10.0), streak.at(0.0, aside: 10.0)], "#6b4423", 3.5)
  pen.disc(streak.tail, 4.0, "#d9a441")
}

// The crests travel between two that stand at the ends, and show the true length.
fn paint_ripples(pen: Pen, streak: Streak, color: Str, seconds: F64) {
  length = streak.span().length()
  crests = (length / 13.0).to_int_clamped()
  pen.placed(streak.tail, streak.span().angle(), () => {
    for share in List.filled_by(crests, i => drift(i, crests, seconds)) + [0.0, 1.0] {
      radius = 9.0 + 30.0 * share
      pen.context.begin_path()
      pen.context.arc(share * length - radius, 0, radius, -0.7, 0.7)
      pen.stroke(color, 2.8)
    }
  })
}

// The marks stay where the plug made them, so they run backward along a streak that moves on.
fn paint_track(pen: Pen, streak: Streak, color: Str, seconds: F64) {
  pen.line([streak.tail, streak.head], edge_color, 7.0)
  length = streak.span().length()
  marks = (length / 15.0).ceil().to_int_clamped()
  for i in 0..marks {
    age = drift(i, marks, seconds)
    (tip, back) = (1.0 - age, 1.0 - age - 5.0 / length)
    mark = [streak.at(back, aside: -5.0), streak.at(tip), streak.at(back, aside: 5.0)]
    pen.faded(solidity(age), () => pen.line(mark, color, 2.8))
  }

  pen.disc(streak.tail, 3.5, color)
}

fn paint_foam(pen: Pen, streak: Streak, color: Str, seconds: F64) {
  for i in 0..64 {
    share = drift(i, 64, seconds)
    at = streak.at(share, aside: jitter(i, 40) * (6.0 + 3.0 * share))
    pen.faded(solidity(share) * 0.9, () => pen.disc(at, 1.4 + 2.2 * scatter(i, 41), color))
  }

  pen.disc(streak.tail, 12.0, color)
  pen.disc(streak.tail, 9.5, "#17694c")
  pen.disc(streak.tail, 6.0, "#f7fff9")
  pen.disc(streak.tail, 3.0, "#17694c")
}

fn paint_spray(pen: Pen, streak: Streak, color: Str, seconds: F64) {
  for i in 0..38 {
    share = drift(i, 38, seconds)
    at = streak.at(share, aside: jitter(i, 50) * (13.0 - 7.0 * share))
    size = 1.8 + 3.6 * scatter(i, 51)
    pen.faded(solidity(share), () => {
      pen.faded(0.45, () => pen.disc(at, size, color))
      pen.ring(at, size, color, 1.3)
    })
  }
}

// Flecks of foam ride the current all over the bay.
pub fn paint_stray_foam(pen: Pen, scene: Scene) {
  for i in 0..36 {
    share = drift(i, 36, scene.seconds)
    at = anywhere(pen, i, 60) + scene.span(:foam) * share
    pen.faded(min(share, 1.0 - share) * 1.3, () => {
      for fleck in (i * 4)..(i * 4 + 4) {
        offset = xy(jitter(fleck, 62), jitter(fleck, 63)) * 5.0
        pen.disc(at + offset, 1.0 + scatter(fleck, 64), caption_of(:foam).color)
      }
    })
  }
}

// Fainter gusts ruffle the water away from the tub.
pub fn paint_stray_ripples(pen: Pen, scene: Scene) {
  for (ahead, aside) in [(230.0, -230.0), (-380.0, -60.0), (400.0, 150.0), (-40.0, 390.0)] {
    streak = Streak.around(scene.place(ahead, aside), scene.span(:ripples))
    pen.faded(0.25, () => paint_ripples(pen, streak, caption_of(:ripples).color, scene.seconds))
  }
}

// A name goes beyond the end of its clue that's in open water. The foam and the ripples have theirs
// alongside, away from the middle of the bay, so that the flag's name doesn't run into them. The
// smoke blows toward the tub's path, so its name goes behind the cottage, and the spray, which
// streams toward the smoke, has its name alongside too. So does smoke that blows away from the
// tub's path, as it can in fog.
pub fn paint_name(pen: Pen, scene: Scene, clue: Clue) {
  streak = scene.streak(clue)
  (at, outward) = match clue {
    :smoke if streak.span().along(scene.place(0.0, 1.0)) > 0.0 => {
      (streak.tail - streak.span().unit() * 20.0, streak.span().unit() * -1.0)
    }
    :flag => (streak.head, streak.span().unit())
    :spray => {
      side = streak.side_away_from(scene.streak(:track).tail)
      (streak.at(0.7) + side * 6.0, side)
    }
    :track => (streak.tail, streak.span().unit() * -1.0)
    :foam | :ripples | :smoke => {
      side = streak.side_away_from(Vector {})
      (streak.at(0.5) + side * 10.0, side)
    }
  }

  pen.tag(caption_of(clue).name, at, caption_of(clue).color, outward: outward)
}
