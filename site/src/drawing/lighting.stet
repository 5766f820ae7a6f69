// Which links, and which stretches of which lanes, a trace lights up.
import ../rules/clearing
import ../rules/inspection { Outbreak, Visit }
import ../rules/pedigree { Pedigree }
import ../rules/queens { Queen, mother, origin }
import ../rules/records { ColonyId, Day, Entry, Records, YardId }
import ../rules/season { Season }
import ../rules/temper { Relative, last_day }

// Where the lanes of a folded yard overlap, an earlier tone covers a later one.
pub type Tone = unlit | infected | exposed | source | cleared | hot | kin | queen | comb

pub data Glow { from: Day, to: Day, tone: Tone }

// A lane's glows are in the order in which they're painted, so the last is the one that matters
// most.
pub data Lighting { links: Map<Entry, Tone> = Map(), lanes: Map<ColonyId, List<Glow>> = Map() }

pub fn Lighting.tone_of(self, colony: ColonyId) -> Tone {
  @lanes.get(colony)?.last()?.tone else :unlit
}

pub fn Lighting.links_in(self, tone: Tone) -> List<Entry> {
  @links.keys().filter(link => @links[link] == tone)
}

pub fn Lighting.glows_in(self, records: Records, yard: YardId) -> List<Glow> {
  var glows = List<Glow>()
  for colony, lane in @lanes {
    if records.yard_of(colony) == yard { glows.extend(lane) }
  }

  glows.sorted_by(glow => -Int(glow.tone))
}

// The colonies that are lit, and those at either end of a lit link.
pub fn Lighting.colonies(self) -> Set<ColonyId> {
  links = @links.keys()
  Set.of(@lanes.keys() + links.map(link => link.colony) + links.filter_map(link => link.source()))
}

// Lights a lane between two days. Where a day is none, the light runs to that end of the colony's
// life.
fn Lighting.glow(edit self, season: Season, colony: ColonyId, from: Day?, to: Day?, tone: Tone) {
  card = season.cards[colony]
  start = card.start() else return
  end = card.end()?.day else season.records.calendar.last

  // A dead-out's comb is taken over after its life has ended.
  last = min(to else end, end)
  @lanes.get_or_insert(colony, [])
    .push(Glow { from: (from else start.day).clamp(start.day, last), to: last, tone })
}

// A link that's on both traces shows as exposed.
spec fn tone_in(season: Season, outbreak: Outbreak, link: Entry) -> Tone? {
  if outbreak.went_to.has(link) { return :exposed }
  if outbreak.came_from.has(link) { return :source }
  if clearing.is_cleared(season, outbreak, link) { :cleared } else { none }
}

pub fn of_outbreak(season: Season, outbreak: Outbreak) -> Lighting {
  claim every link: Entry { result.links.get(link) == tone_in(season, outbreak, link) }

  var lit = Lighting {}
  lit.tint(clearing.cleared(season, outbreak), :cleared)
  lit.tint(outbreak.came_from.keys(), :source)
  lit.tint(outbreak.went_to.keys(), :exposed)
  for _, visit in outbreak.visits { lit.light_visit(season, visit) }
  lit
}

fn Lighting.tint(edit self, links: [Entry], tone: Tone) {
  claim every link: Entry {
    @links.get(link) == if links.has(link) { some(tone) } else { (old @links).get(link) }
  }

  for link in links { @links[link] = tone }
}

fn Lighting.light_visit(edit self, season: Season, visit: Visit) {
  claim identical(@links, old @links)

  if visit.source_until() is some(day) { @glow(season, visit.colony, none, day, :source) }
  for reason in visit.reasons {
    if reason is :took_in(_, day) { @glow(season, visit.colony, day, none, :source) }
  }

  if visit.suspect_from(season) is some(day) {
    @glow(
      season,
      visit.colony,
      day,
      none,
      if visit.reasons[0] is :found(_) { :infected } else { :exposed },
    )
  }
}

pub fn of_family(season: Season, relatives: [Relative]) -> Lighting {
  var lit = Lighting {}
  for relative in relatives.sorted_by(it => it.kin == :marked) {
    queen = relative.queen
    tone = if relative.kin == :marked { Tone.hot } else { Tone.kin }
    lit.glow(season, queen.colony, queen.since, last_day(season, queen), tone)
    elder = mother(season.cards, queen)
    if relatives.any(it => elder == it.queen) { lit.light_birth(season, queen, :kin) }
  }

  lit
}

fn Lighting.light_birth(edit self, season: Season, queen: Queen, tone: Tone) {
  if origin(season.cards[queen.colony], queen) is some(entry) { @links[entry] = tone }
}

// Each ancestor is lit up to the day on which it passed its comb or its line on.
pub fn of_pedigree(season: Season, lines: Pedigree) -> Lighting {
  var lit = Lighting {}
  lit.glow(season, lines.colony, none, lines.day, :comb)
  for link in lines.comb {
    lit.links[link] = :comb
    lit.glow(season, link.source() else continue, none, link.day, :comb)
  }

  var until = lines.day
  for queen in lines.queens {
    lit.light_birth(season, queen, :queen)
    lit.glow(season, queen.colony, queen.since, until, :queen)
    until = queen.since
  }

  lit
}
