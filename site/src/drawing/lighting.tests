import random
import ../rules/comb
import ../rules/drawn
import ../rules/plain

test "a lane is lit for just the days on which it held suspect comb or a source's" (seed: u64) {
  var dice = random.new(seed)
  season = drawn.any_season(edit dice)
  (entries, marks) =
    (plain.with_takeovers(season.records), drawn.switched_on_marks(edit dice, season))
  findings = marks.filter_map(comb.finding_of)
  lit = of_outbreak(season, inspection.outbreak(season, findings))
  model = plain.foulbrood(entries, marks)
  sources = model.came_from.keys().filter_map(it => it.source())
  for colony in season.records.colony_ids() {
    first = plain.first_days(entries, colony).first() else continue
    last = plain.last_days(entries, colony).min() else 99
    var glows = List<Glow>()
    gifts = model.came_from.keys().filter(it => it.source() == colony)
    if gifts.map(it => it.day).max() is some(to) {
      glows.push(Glow { from: first, to: min(to, last), tone: :source })
    }

    for source in sources {
      merge = plain.merges_from(entries, source)?.last() else continue
      if merge.colony == colony {
        glows.push(Glow { from: merge.day, to: last, tone: :source })
      }
    }

    if model.suspect_from.get(colony) is some(day) {
      tone: Tone = if findings.any(it => it.colony == colony) { :infected } else { :exposed }
      glows.push(Glow { from: min(max(day, first), last), to: last, tone })
    }

    expect Set.of(lit.lanes.get(colony) else []) == Set.of(glows)
    expect lit.tone_of(colony) == (glows.last()?.tone else :unlit)
  }
}

test "a temper lights the reigns of her family, and the links between them" (seed: u64) {
  var dice = random.new(seed)
  season = drawn.any_season(edit dice)
  (entries, marks) = (season.records.entries, drawn.switched_on_marks(edit dice, season))
  hot = marks.filter_map(mark => temper.marked_queen(season, mark))
  lit = of_family(season, temper.relatives(season, hot))
  expect Set.of(lit.links.keys().filter(it => it.event is :link(_, _)))
    == Set.of(plain.links_between_kin(entries, marks))
  reigns = plain.family(entries, marks).map(
    (queen, kin) => (
      queen.colony,
      Glow {
        from: queen.since,
        to: plain.end_of_reign(entries, queen) else 99,
        tone: if kin == :marked { :hot } else { :kin },
      },
    )
  )

  for colony in season.records.colony_ids() {
    expect Set.of(lit.lanes.get(colony) else [])
      == Set.of(reigns.filter(it => it.0 == colony).map(it => it.1))
  }
}

test "no trace lights a lane outside its colony's life" (seed: u64) {
  var dice = random.new(seed)
  season = drawn.any_season(edit dice)
  entries = season.records.entries
  hot = entries.filter_map(mark => temper.marked_queen(season, mark))
  lines = pedigree.of(season, drawn.any_stand(edit dice), drawn.day(edit dice))
  traces = [
    of_outbreak(season, inspection.outbreak(season, entries.filter_map(comb.finding_of))),
    of_family(season, temper.relatives(season, hot)),
    lines.map(it => of_pedigree(season, it)) else Lighting {},
  ]

  for lit in traces {
    for colony, glows in lit.lanes {
      for glow in glows {
        expect glow.from <= glow.to
        expect [glow.from, glow.to].all(day => plain.is_alive(entries, colony, day))
      }
    }
  }
}
