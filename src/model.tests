// Runs generated actions on the server and on a plain model of NOTES.md, and compares them. The
// proofs would mostly pass a server that refused everything, and this wouldn't.
import calls { CallError }
import server/scenarios { TestClient, kill, start, wait }
import ../share/bowls { Bowl, BowlWeight, Minutes }
import ../share/formulas { Formula, Grams, Ingredient, Line, Parts, Weight }
import ../share/products { Product }
import ./blends
import ./main { play }
import ./premixes
import ./recipes { Step }
import ./repeats { Start }
import ./search { Findings, Mark, Scope }
import ./sharing
import ./visits { Details }
import ./testing/actions {
  add_blend, ask, open_blend, revise_blend, share_with, use_blend, version_of,
}
import ./testing/people { choose, client_of, colorist, id_of, joined }
import ./testing/samples { blend, day, gloss, gloss_of, product }

type Colorist = ana | bea | di

// One of the latest few rows.
type Pick = Int where 0 <= it <= 3
type Days = Int where 0 <= it <= 1

type Action =
  | add_blend(Colorist, is_closed: Bool, holds: Pick)
  | revise(version: Pick, holds: Pick)
  | open_or_close(version: Pick)
  | record(Colorist, Pick, Pick, in_two_bowls: Bool)
  | share(visit: Pick, Colorist, Days)
  | stop(visit: Pick, Colorist)
  | request(Colorist, visit: Pick, version: Pick, is_supplied: Bool)
  | next_day
  | crash

data Blend { id: Text, name: Text, maker: Colorist, is_closed: Bool }

// Each line is a product's name or a version's id, with its parts.
data Version { id: Text, blend: Int, lines: List<(Text, Int)> }
data Visit { id: Text, colorist: Colorist, bowls: List<List<(Text, Int)>> }

type Model {
  blends: List<Blend> = [],
  versions: List<Version> = [],
  visits: List<Visit> = [],
  last_days: Map<(Text, Colorist), Int> = Map(),
  supplied: List<(Colorist, Text)> = [],
  today: Int = 0,
}

fn Model.may_mix(self, who: Colorist, version: Version) -> Bool {
  @blends[version.blend].maker == who or @supplied.has((who, version.id))
}

fn Model.may_read(self, who: Colorist, visit: Visit) -> Bool {
  visit.colorist == who or (@last_days.get((visit.id, who)) is some(last) and @today <= last)
}

// The unrounded tenths of each product and premix. `who` is none for someone with no blends.
fn Model.recipe(self, who: Colorist?, lines: [(Text, Int)], tenths: F64) -> Map<Text, F64> {
  var amounts = Map<Text, F64>()
  for (name, parts) in lines {
    share = tenths * F64(parts) / F64(lines.sum(line => line.1))
    if @versions.first_where(it => it.id == name) is some(version)
        and (not @blends[version.blend].is_closed or @blends[version.blend].maker == who) {
      for inner, amount in @recipe(who, version.lines, share) {
        amounts.get_or_insert(inner, 0.0) += amount
      }
    } else {
      amounts.get_or_insert(name, 0.0) += share
    }
  }

  amounts
}

// Whether `who` could come to a product or a blend with this name, by opening what she may.
fn Model.uses(self, who: Colorist?, lines: [(Text, Int)], sought: Str) -> Bool {
  lines.any(((name, _)) => {
    version = @versions.first_where(it => it.id == name) else return name == sought
    its = @blends[version.blend]
    its.name == sought
      or ((not its.is_closed or its.maker == who) and @uses(who, version.lines, sought))
  })
}

fn pick<T: Copy>(rows: [T], back: Pick) -> T { rows[rows.size - 1 - back % rows.size] }

fn formula_of(lines: [(Text, Int)]) -> Formula {
  lines.map(((name, count)) => {
    parts = Parts.units(count * 10)
    if name.starts_with("Shade") { product(name, parts) } else { blend(name, parts) }
  })
}

type Salon { colorists: List<TestClient>, cleo: TestClient, model: Model = Model {} }

fn Salon.client(self, who: Colorist) -> read TestClient { @colorists[Int(who)] }

// Returns whether the call was accepted, and expects that to be as the model says.
fn expect_accepted(is_allowed: Bool, call: fn() fails CallError) -> Bool {
  call() catch refusal {
    expect not is_allowed and refusal.kind is :invalid | :forbidden | :not_found
    return false
  }

  expect is_allowed
  true
}

// Every blend has a product of its own, and one that they all have.
fn Salon.new_lines(self, held: Version?) -> List<(Text, Int)> {
  var lines: List<(Text, Int)> = [("Shade {@model.versions.size}", 1), ("Shade of all", 2)]
  if held is some(version) { lines.push((version.id, 4)) }
  lines
}

fn Salon.add_blend(edit self, maker: Colorist, is_closed: Bool, held: Version?) {
  (name, lines) = (Text("Blend {@model.blends.size}"), @new_lines(held))
  var id = ""
  is_allowed = held.map(version => @model.may_mix(maker, version)) else true
  if expect_accepted(is_allowed, () => {
    id = add_blend(@client(maker), name, formula_of(lines), is_closed)
  }) {
    @model.versions.push(Version {
      id: version_of(@client(maker), name),
      blend: @model.blends.size,
      lines,
    })

    @model.blends.push(Blend { id, name, maker, is_closed })
  }
}

fn Salon.revise(edit self, at: Int, held: Version) {
  (Blend { id, name, maker, .. }, lines) = (@model.blends[at], @new_lines(held))
  if expect_accepted(
    @model.may_mix(maker, held),
    () => revise_blend(@client(maker), id, formula_of(lines)),
  ) {
    @model.versions.push(Version { id: version_of(@client(maker), name), blend: at, lines })
  }
}

fn Salon.open_or_close(edit self, at: Int) {
  Blend { id, maker, is_closed, .. } = @model.blends[at]
  if is_closed {
    open_blend(@client(maker), id)
  } else {
    @client(maker).send(Server.blends.close(id))
  }

  @model.blends[at].is_closed = not is_closed
}

// A bowl's id isn't its place, so that one can't be taken for the other.
fn visit_of(formulas: [Formula], weights: [Weight]) -> Details {
  gloss_of(List.filled_by(formulas.size, at => Bowl {
    id: 9 - at,
    name: "Bowl {at}",
    formula: formulas[at],
    weight: weights[at],
    minutes: Minutes.of(at * 10),
  }))
}

fn Salon.record(edit self, who: Colorist, first: Version, second: Version, in_two_bowls: Bool) {
  var id = "", bowls: List<List<(Text, Int)>> = [[("Shade of all", 1), (first.id, 3)]]
  if in_two_bowls {
    bowls.push([("Shade of all", 2), (second.id, 7)])
  } else if second.id != first.id {
    bowls[0].push((second.id, 7))
  }

  recording = Server.visits.record(id_of(@cleo), visit_of(bowls.map(formula_of), [60, 60]))
  if expect_accepted(@model.may_mix(who, first) and @model.may_mix(who, second), () => {
    id = @client(who).send(recording)
  }) {
    @model.visits.push(Visit { id, colorist: who, bowls })
  }
}

fn Salon.share(edit self, visit: Visit, reader: Colorist, days: Days) {
  last_day = day("2027-03-01").plus_days(@model.today + days) else never
  if expect_accepted(
    reader != visit.colorist,
    () => share_with(@cleo, visit.id, @client(reader), until: "{last_day}"),
  ) {
    @model.last_days[(visit.id, reader)] = @model.today + days
  }
}

fn Salon.request(edit self, who: Colorist, visit: Visit, version: Version, is_supplied: Bool) {
  is_listed = @model.may_read(who, visit)
    and visit.bowls.any(lines => @model.recipe(who, lines, 1.0).has(version.id))
  var id = ""
  if expect_accepted(is_listed or @model.supplied.has((who, version.id)), () => {
    id = ask(@client(who), visit.id, version.id)
  }) {
    @client(@model.blends[version.blend].maker).send(Server.premixes.answer(id, is_supplied, ""))
    if is_supplied { @model.supplied.push((who, version.id)) }
  }
}

fn Salon.act(edit self, action: Action) {
  (versions, visits) = (copy @model.versions, copy @model.visits)
  match action {
    :add_blend(maker, is_closed, holds) =>
      @add_blend(maker, is_closed, if holds < 3 { some(pick(versions, holds)) } else { none })
    :revise(version, holds) => @revise(pick(versions, version).blend, pick(versions, holds))
    :open_or_close(version) => @open_or_close(pick(versions, version).blend)
    :record(who, first, second, in_two_bowls) =>
      @record(who, pick(versions, first), pick(versions, second), in_two_bowls)
    :share(visit, reader, days) => @share(pick(visits, visit), reader, days)
    :stop(visit, reader) => {
      id = pick(visits, visit).id
      @cleo.send(Server.sharing.stop(id, id_of(@client(reader))))
      _ = @model.last_days.swap_remove((id, reader))
    }
    :request(who, visit, version, is_supplied) =>
      @request(who, pick(visits, visit), pick(versions, version), is_supplied)
    :next_day => {
      wait(24h)
      @model.today += 1
    }
    :crash => {
      kill()
      start([])
    }
  }
}

// The limit is just under one tenth, so that a float's own rounding can't hide a whole one.
fn expect_amounts(shown: [(Ingredient, Grams)], expected: Map<Text, F64>) {
  expect shown.size == expected.size and shown.sum(it => it.1) == 60
  for (ingredient, grams) in shown {
    name = match ingredient {
      :product(it) => it.name
      :blend(id) => id
    }

    expect expected.get(name) is some(tenths) and (F64(grams.units) - tenths).abs() < 0.999
  }
}

fn amounts_of(steps: [Step]) -> List<(Ingredient, Grams)> {
  steps.map(step => (step.label.ingredient, step.grams))
}

// `who` is none if the recipe should take no closed blend apart.
fn Salon.expect_recipe(self, person: TestClient, visit: Visit, who: Colorist?, as_outsider: Bool) {
  shown = person.send(Server.visits.recipe(visit.id, [], as_outsider))
  expect shown.bowls.size == visit.bowls.size
  var needs = Map<Ingredient, Grams>()
  for at, lines in visit.bowls {
    amounts = amounts_of(shown.bowls[at].recipe.steps)
    expect_amounts(amounts, @model.recipe(who, lines, 600.0))
    for (ingredient, grams) in amounts { needs.get_or_insert(ingredient, 0) += grams }
  }

  expect shown.needs.size == needs.size and Map.of(amounts_of(shown.needs), it => it) == needs
}

// For a bowl that can't be copied as it was written. `client` has no blends, so her recipes are an
// outsider's.
fn expect_weighed_copy(start: Start, at: Int, client: TestClient, visit_id: Str) {
  earlier = client.send(Server.visits.one(visit_id)).details.bowls[at]
  weights = [1, 10, 100, 1_000, 10_000].filter_map(times => Weight.of(earlier.weight * times))
  tries = (weights + [5_000]).map(weight => {
    entered = [BowlWeight { bowl_id: earlier.id, weight }]
    amounts_of(client.send(Server.visits.recipe(visit_id, entered, false)).bowls[at].recipe.steps)
  })

  expected = tries.first_where(amounts => amounts.all(it => it.1 >= 2)) else tries[weights.size]
  copied = start.details.bowls[at]
  expect copied.formula.map(line => (line.ingredient, Grams.units(line.parts.units)))
    == expected.filter(it => it.1 > 0)
  expect start.lacks[at].left_out.map(label => (label.ingredient, Grams.units(0)))
    == expected.filter(it => it.1 == 0)
  expect copied == Bowl { ..earlier, formula: copied.formula }
  expect copied.formula.all(line => line.bowl_id == copied.id)
}

fn Salon.expect_same_recipes(self) {
  for visit in @model.visits {
    @expect_recipe(@cleo, visit, none, as_outsider: false)
    for who in Colorist.all {
      person = @client(who)
      if not @model.may_read(who, visit) {
        expect person.send(Server.visits.recipe(visit.id, [], false)) fails e
          and e.kind is :forbidden | :not_found
        continue
      }

      @expect_recipe(person, visit, who, as_outsider: false)
      @expect_recipe(person, visit, none, as_outsider: true)

      // Each bowl of a copy is as it was written, or else has only what an outsider is shown.
      copied = person.send(Server.repeats.start_from(visit.id)) else never
      written = visit_of(visit.bowls.map(formula_of), [60, 60]).bowls
      expect copied.details.bowls.size == written.size
      for at, lines in visit.bowls {
        if @model.versions.all(
          it => @model.may_mix(who, it) or not lines.any(line => line.0 == it.id)
        ) {
          expect copied.details.bowls[at] == written[at] and copied.lacks[at].left_out.is_empty()
        } else {
          expect_weighed_copy(copied, at, @cleo, visit.id)
        }
      }
    }
  }
}

// `who` is none for the client. The visits have one date, so the last to be recorded is first.
fn Salon.expect_findings(self, person: TestClient, who: Colorist?, scope: Scope, sought: Text) {
  var ids = List<Text>(), expected = List<Mark>()
  for visit in @model.visits.reversed() {
    if who is some(reader) and not @model.may_read(reader, visit) { continue }
    for at, lines in visit.bowls {
      if @model.uses(who, lines, sought) {
        expected.push(Mark { visit_id: visit.id, bowl_id: 9 - at })
        if not ids.has(visit.id) { ids.push(visit.id) }
      }
    }
  }

  Findings { listing, marks, .. } = person.send(Server.search.by_ingredient(scope, sought))
  expect listing.visits.map(visit => visit.id) == ids and listing.total == ids.size
  expect marks == expected
}

fn Salon.expect_same_findings(self, sought: Text) {
  @expect_findings(@cleo, none, :my_color, sought)
  for who in Colorist.all { @expect_findings(@client(who), who, :book, sought) }
}

// Each colorist has a blend and a visit already, since few generated runs would get so far.
const opening: List<Action> = [
  :add_blend(:ana, false, 0),
  :record(:ana, 0, 0, false),
  :share(0, :bea, 1),
  :request(:bea, 0, 1, true),
  :add_blend(:bea, false, 1),
  :record(:bea, 0, 2, true),
  :share(0, :ana, 0),
  :share(0, :di, 1),
]

test "the server agrees with a plain model of who gets which recipe" (actions: [Action; 12])
    with scenarios {
  set_time_limit(5m)
  play(() => {
    var salon = Salon {
      colorists: Colorist.all.map(who => colorist(who.name)),
      cleo: joined("Cleo"),
    }

    for who in Colorist.all { choose(salon.cleo, salon.client(who)) }

    salon.add_blend(:ana, true, none)
    for action in opening { salon.act(action) }
    for action in actions {
      salon.act(action)
      salon.expect_same_recipes()
      salon.expect_same_findings("Shade 0")
    }

    for n in 1..salon.model.versions.size { salon.expect_same_findings("Shade {n}") }
    for it in salon.model.blends { salon.expect_same_findings(it.name) }
    salon.expect_same_findings("Shade of all")
  })
}

// The runs above always mix 60 g, and have no ingredient that's much scarcer than the others.
data Mix { outer: [Parts; 2], inner: [Parts; 2], is_inner_closed: Bool, weight: Weight }

test "a copy agrees with the model, however little was mixed or a blend has of something" (
  mixes: [Mix; 8],
) with scenarios {
  set_time_limit(3m)
  play(() => {
    (ana, bea) = (colorist("Ana"), colorist("Bea"))
    cleo = client_of(ana, "Cleo")
    var formulas = List<Formula>()
    for n, mix in mixes {
      inner = [product("9V", mix.inner[0]), product("Blue", mix.inner[1])]
      _ = add_blend(ana, "Inner {n}", inner, mix.is_inner_closed)
      outer = [product("9V", mix.outer[0]), use_blend(ana, "Inner {n}", mix.outer[1])]
      _ = add_blend(ana, "Outer {n}", outer, false)
      formulas.push([use_blend(ana, "Outer {n}", 1), product("10 vol", 2)])
    }

    visit =
      ana.send(Server.visits.record(id_of(cleo), visit_of(formulas, mixes.map(mix => mix.weight))))
    share_with(cleo, visit, bea)
    copied = bea.send(Server.repeats.start_from(visit)) else never
    for at in 0..mixes.size { expect_weighed_copy(copied, at, cleo, visit) }
  })
}

// ## Names that look the same

// What a reader takes a character for.
type Sign = gap | apostrophe | backtick | e | e_acute | i | dotless_i | nine

fn spellings(sign: Sign) -> List<Text> {
  match sign {
    :gap => [" ", "  ", "\u{a0}", "\t", "\u{202f} ", "\u{2007}", "\n", "\u{3000}"]
    :apostrophe => ["'", "‘", "’"]
    :backtick => ["`"]
    :e => ["e", "E"]
    :e_acute => ["é", "É", "e\u{301}"]
    :i => ["i", "I"]
    :dotless_i => ["ı"]
    :nine => ["9"]
  }
}

// Each `hand` types the same signs in another way.
fn spelled(signs: [Sign], hand: Int) -> Text {
  List
    .filled_by(signs.size, at => {
      ways = spellings(signs[at])
      ways[(hand + at) % ways.size]
    })
    .join("")
}

// The signs with no gap at either end, and one for each run of gaps.
fn as_read(signs: [Sign]) -> List<Sign> {
  var kept = List<Sign>()
  for sign in signs {
    if sign != :gap or (kept.last() is some(last) and last != :gap) { kept.push(sign) }
  }

  if kept.last() == :gap { _ = kept.pop() }
  kept
}

data Naming { brand: [Sign; 2], start: [Sign; 2], end: [Sign; 2], hand: u8 }

// The nine keeps it from being blank.
fn Naming.name(self) -> List<Sign> { [@start[0], @start[1], :nine, @end[0], @end[1]] }

fn Naming.title(self) -> List<Sign> {
  brand: List<Sign> = [@brand[0], @brand[1], :gap]
  brand + @name()
}

test "a search finds just the names that read the same, however each was typed" (
  namings: [Naming; 3],
  hand: u8,
) with scenarios {
  set_time_limit(3m)
  play(() => {
    ana = colorist("Ana")
    cleo = client_of(ana, "Cleo")

    // The first visit has a blend, which holds the product that's in the second.
    lines = namings.map(it => {
      (brand, name) = (spelled(it.brand, it.hand), spelled(it.name(), it.hand))
      Line { ingredient: :product(Product { brand, name }), parts: 1 }
    })

    blend_name = spelled(namings[0].name(), namings[0].hand)
    _ = add_blend(ana, blend_name, [lines[1]], false)
    visits = [use_blend(ana, blend_name, 1), lines[1], lines[2]].map(
      line => ana.send(Server.visits.record(id_of(cleo), gloss([line])))
    )
    names: List<List<List<Sign>>> = [
      [namings[0].name(), namings[1].name(), namings[1].title()],
      [namings[1].name(), namings[1].title()],
      [namings[2].name(), namings[2].title()],
    ]

    // Each name is sought as it is, and with a gap or another sign in place of one of its own.
    for signs in namings.flat_map(it => [it.name(), it.title()]) {
      var tries: List<List<Sign>> = [signs]
      for at in 0..signs.size {
        for other in [Sign.gap, Sign.all[(Int(signs[at]) + 1) % Sign.all.size]] {
          tries.push(signs[..at] + [other] + signs[at + 1..])
        }
      }

      for sought in tries {
        found = cleo.send(Server.search.by_ingredient(:my_color, spelled(sought, hand))).listing
        for at, id in visits {
          expect found.visits.any(visit => visit.id == id)
            == names[at].any(name => as_read(name) == as_read(sought))
        }
      }
    }
  })
}
