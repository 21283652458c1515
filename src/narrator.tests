// Works out every line that a player should read, from the referee and the rules in README.md.
// The game's own code only chooses the computer's moves, and keeps track of where everyone stands.
import random
import ./children { Child, Hider }
import ./contest { Contest, computer_seeker }
import ./hiding { Temper, choose_move }
import ./plain { Heading, Spot }
import ./referee
import ./round { Glimpse, Round }
import ./sight { Pose }
import ./verdicts { Fate }

// What's typed in a round, and the lines that should be printed once the role is chosen.
pub type Story {
  pub readonly typed: Text,
  pub readonly lines: List<Text> = [],
  contest: Contest,
  player: Child? = none,
  totals: [Int; 7] = [0; 7],
  traitors: Map<Child, List<Child>> = Map(),  // At each child's latest catch.
  remembered: List<Hider> = [],               // Those whom the computer seeker takes to be caught.
  turn: Int = 0,
}

// The watcher presses Enter until the turn `skip_at`, and then types skip.
pub fn watch(seed: Int, skip_at: Int) -> Story {
  var story = Story { typed: "watch\n", contest: Contest.new(seed) }
  story.hunt(seed, skip_at, [])
  story
}

// A player steps as a computer child with that temper would, or just runs if the way is open. One
// who helps tries to free any child who's beside them, whatever the odds, and otherwise plays it
// safe.
pub type Tactic = plays(Temper) | runs(Heading) | helps
pub type Tactics = List<Tactic> where it.size > 0

// The player goes round and round the tactics, one for each turn.
pub fn hide(seed: Int, player: Child, tactics: Tactics, skip_at: Int) -> Story {
  var story = Story { typed: "{player.title}\n", contest: Contest.new(seed), player }
  story.hunt(seed, skip_at, tactics)
  story
}

fn Story.hunt(edit self, seed: Int, skip_at: Int, tactics: [Tactic]) {
  var seeker = computer_seeker(seed), has_skipped = false
  while not @is_over() {
    plan = seeker.plan()
    @walk(plan.spot)
    before_steps = @hiders()
    @contest.scurry(@player)
    if @free().first_where(hider => @player == hider.child) is some(player) {
      @draw_choices(player, before_steps)
      @step(player, tactics[@turn % tactics.size])
      @contest.scurry(@player)
    }

    news = @look(plan.facing, before_steps)
    seeker.notice(glimpse_without_the_unseen(plan, @hiders()))

    if @player is some(child) and news.rescuers.has(child) { has_skipped = false }
    is_watching = not has_skipped and @free().all(hider => @player != hider.child)
    if is_watching or @is_over() { @draw_view(@hiders()) }
    @report_look(news)
    if not @is_over() { @call_out() }
    if is_watching and not @is_over() {
      has_skipped = @turn >= skip_at
      @answer(
        "Press Enter to watch the next turn, or type skip to hear the rest.",
        if has_skipped { "skip" } else { "" },
      )
    }
  }

  @report_ending()
}

// The narrator's seeker lives on a plain where the unseen children don't exist, so it can't cheat.
// If the game's seeker made any use of them, the two would part ways.
fn glimpse_without_the_unseen(seeker: Pose, hiders: [Hider]) -> Glimpse {
  seen = hiders.filter(hider => referee.is_seen(seeker, hiders, hider))
  Round.new(seeker, seen).glimpse()
}

// The seeker calls for those whom it hasn't seen, or has since found missing. If there are none, it
// calls for all who are out of sight.
fn Story.call_out(edit self) {
  seen = @hiders().filter(hider => referee.is_seen(@pose(), @hiders(), hider))
  unseen = Child.all.filter(child => seen.all(hider => hider.child != child))

  // A child is missing if nobody whom it remembers would hide them. One who's since been caught on
  // the very same spot is no cover.
  var statues = seen + @remembered.filter(hider => unseen.has(hider.child))
  while statues.find_where(hider => {
    others = statues.filter(other => other.spot != hider.spot)
    unseen.has(hider.child) and referee.is_seen(@pose(), others, hider)
  }) is some(missing) {
    _ = statues.remove(missing)
  }

  at_large = Child.all.filter(child => statues.all(hider => hider.child != child))
  named = if at_large.is_empty() { unseen } else { at_large }
  @say("The seeker calls, \"I'm coming for {listed(named)}!\"")
  @remembered = statues
}

pub type Swivel = left | ahead | right

// With no heading, the seeker stands still.
pub data Search { heading: Heading?, swivel: Swivel }
pub type Searches = List<Search> where it.size > 0

// The seeker goes round and round the searches, and stands still when a walk is refused.
pub fn seek(seed: Int, searches: Searches) -> Story {
  var story = Story { typed: "seeker\n", contest: Contest.new(seed) }
  while not story.is_over() { story.search(searches[story.turn % searches.size]) }
  story.say("")
  story.say("Here's where everyone ended up.")
  story.draw_view(story.hiders())
  story.report_ending()
  story
}

fn Story.search(edit self, search: Search) {
  Pose { spot, facing } = @pose()
  @begin_turn("You're facing {facing}.")
  statues = @hiders().filter(hider => hider.is_caught)
  @draw_view(statues)

  question = "Your step and look? (such as sw left, stay right, or e to keep facing {ways[Int(facing)].word})"
  for at, heading in Heading.all {
    if @next_looks().any(look => look.facing == heading) { continue }
    @answer(question, "stay {ways[at].word}")
    @say("You can't turn that far.")
  }

  way = ways[search.heading.map(heading => Int(heading)) else 8]
  @answer(question, "{way.word} {search.swivel}")
  statue = statues.first_where(hider => way.from(spot) == hider.spot)
  if way.from(spot) is some(to) and statue is none {
    @contest.walk(to)
  } else {
    @say(statue.map(hider => "{hider.child.title} is standing there.") else "That's off the plain.")
    @answer(question, "stay {search.swivel}")
    @contest.walk(spot)
  }

  before_steps = @hiders()
  @contest.scurry(none)
  news = @look(@next_looks()[Int(search.swivel)].facing, before_steps)
  @say("You look {@pose().facing}.")
  for child in Child.all {
    row = "  {child.title}".pad_end(8)
    if news.fates.get(child) is some(fate) { @say(row + in_words(fate)) }
    if news.rescuers.has(child) { @say(row + "FREED") }
  }
}

fn Story.pose(self) -> Pose { @contest.round.seeker }
fn Story.hiders(self) -> List<Hider> { @contest.round.hiders }
fn Story.free(self) -> List<Hider> { @hiders().filter(hider => not hider.is_caught) }
fn Story.is_over(self) -> Bool { @turn == 20 or @free().is_empty() }

fn Story.say(edit self, line: Str) { @lines.push(line) }

fn Story.answer(edit self, question: Str, reply: Str) {
  @say(question)
  @typed.add("{reply}\n")
}

fn Story.begin_turn(edit self, news: Str) {
  @turn += 1
  @say("")
  @say("Turn {@turn} of 20. {news}")
}

fn Story.walk(edit self, to: Spot) {
  way = way_between(@pose().spot, to)
  @begin_turn(
    if way.word == "stay" { "The seeker stands still." } else { "The seeker walks {way.name}." }
  )
  before = @hiders()
  @contest.walk(to)
  if @player is some(child) and @hiders()[Int(child)] != before[Int(child)] {
    @say("You duck around the seeker, to the spot that they left.")
  }
}

// From left to right.
fn Story.next_looks(self) -> List<Pose> {
  [7, 0, 1].map(eighths => Pose {
    ..@pose(),
    facing: Heading.all[(Int(@pose().facing) + eighths) % 8],
  })
}

fn Story.draw_choices(edit self, player: Hider, before_steps: [Hider]) {
  looks = @next_looks()
  @say("The next look will be {looks[0].facing}, {looks[1].facing} or {looks[2].facing}.")
  var notes: List<Text> = ["If nobody else moves:"]
  for way in ways {
    advice = if way.from(player.spot) is some(to) and @step_refusal(player, way) is none {
      @advice(Hider { ..player, spot: to }, before_steps)
    } else {
      "-"
    }

    notes.push(way.word.pad_end(5) + advice)
  }

  @draw(looks, @hiders(), player.child, notes + [""])
  for captive in @hiders().filter(other => referee.can_try_to_free(player, other)) {
    spoiled = looks.count(look => referee.spoils_rescue(look, @hiders(), player, captive))
    @say("free {captive.child.title} +{@reward(player.child, captive.child)} fails {spoiled}/3")
  }
}

fn Story.reward(self, rescuer: Child, captive: Child) -> Int {
  if @traitors[captive].has(rescuer) { 0 } else { 5 }
}

// What the referee would find at each of the next looks, if the player stood there.
fn Story.advice(self, player: Hider, before_steps: [Hider]) -> Text {
  lineup = @hiders().map(hider => if hider.child == player.child { player } else { hider })
  fates = @next_looks().map(look => referee.fate(look, before_steps, lineup, player))
  points = creeping(@pose().spot, player.spot)
  safety = if fates.first_where(fate => fate is :hidden(_)) is some(:hidden(covers)) {
    least = if fates.has(:out_of_view) { points } else { 2 * points }
    "+{least}".pad_end(4) + "behind {initials(covers)}"
  } else {
    match fates.count(fate => fate is :caught(_)) {
      0 => "+{points}  out of view"
      3 => "seen for sure"
      risk => "+{points}  risk {risk}/3"
    }
  }

  var victims = List<Child>()
  for other in lineup.filter(hider => not hider.is_caught) {
    for look in @next_looks() {
      :caught(traitors) = referee.fate(look, before_steps, lineup, other) else continue
      if traitors.has(player.child) { _ = victims.push_unique(other.child) }
    }
  }

  if victims.is_empty() { safety } else { "{safety}, exposes {initials(victims)}" }
}

fn initials(children: [Child]) -> Text {
  spaced = children.map(child => child.title[..1]).join(" ")
  if children.size < 5 { spaced } else { spaced.replace(" ", "") }
}

fn Story.step_refusal(self, player: Hider, way: Way) -> Text? {
  to = way.from(player.spot) else return "That's off the plain."
  if to == @pose().spot { return "The seeker is standing there." }
  other = try @hiders().first_where(hider => hider != player and hider.spot == to)
  "{other.child.title} is standing there."
}

// The player first tries every step and every rescue that should be refused.
fn Story.step(edit self, player: Hider, tactic: Tactic) {
  question = "Your step, {player.child.title}? (n, ne, e, se, s, sw, w, nw or stay)"
  for way in ways {
    refusal = @step_refusal(player, way) else continue
    @answer(question, way.word)
    @say(refusal)
  }

  for other in @hiders().filter(other => not referee.can_try_to_free(player, other)) {
    @answer(question, "free {other.child}")
    @say("{other.child.title} {if other.is_caught { "is too far away" } else { "isn't caught" }}.")
  }

  if tactic is :helps
      and @hiders().first_where(other => referee.can_try_to_free(player, other)) is some(captive) {
    return @try_to_free(question, captive.child)
  }

  var rng = random.new(@turn)
  to = match tactic {
    :plays(temper) => match choose_move(@contest.round, Int(player.child), temper, edit rng) {
      :step(spot) => spot
      :free(captive) => return @try_to_free(question, captive)
    }
    :helps => match choose_move(@contest.round, Int(player.child), :timid, edit rng) {
      :step(spot) => spot
      :free(_) => panic("the referee found nobody to free")
    }
    :runs(heading) => {
      way = ways[Int(heading)]
      if way.from(player.spot) is some(spot) and @step_refusal(player, way) is none {
        spot
      } else {
        player.spot
      }
    }
  }

  @answer(question, way_between(player.spot, to).word)
  @contest.step(to)
}

fn Story.try_to_free(edit self, question: Str, captive: Child) {
  @answer(question, "free {captive}")
  @contest.try_to_free(captive)
}

data News {
  fates: Map<Child, Fate>,  // Of those who were free.
  earned: [Int; 7],
  rescuers: Map<Child, List<Child>>,  // Of those who are freed.
  failures: List<Text>,
}

fn Story.look(edit self, facing: Heading, before_steps: [Hider]) -> News {
  pose = Pose { ..@pose(), facing }
  var fates = Map<Child, Fate>(), earned = [0; 7]
  for hider in @free() {
    fate = referee.fate(pose, before_steps, @hiders(), hider)
    match fate {
      :out_of_view => earned[Int(hider.child)] += creeping(pose.spot, hider.spot)
      :hidden(covers) => {
        earned[Int(hider.child)] += 2 * creeping(pose.spot, hider.spot)
        for cover in covers { earned[Int(cover)] += 1 }
      }
      :caught(traitors) => {
        for traitor in traitors { earned[Int(traitor)] += 10 }
        @traitors[hider.child] = traitors
      }
    }

    fates[hider.child] = fate
  }

  var rescuers = Map<Child, List<Child>>(), failures = List<Text>()
  for attempt in @contest.round.attempts.sorted_by(attempt => attempt.rescuer) {
    (rescuer, captive) = (@hiders()[attempt.rescuer], @hiders()[attempt.captive])
    expect referee.can_try_to_free(rescuer, captive) and rescuer == before_steps[attempt.rescuer]
    if referee.spoils_rescue(pose, @hiders(), rescuer, captive) {
      failures.push("{rescuer.child.title} fails to free {captive.child.title}.")
    } else {
      rescuers.get_or_insert(captive.child, []).push(rescuer.child)
      earned[Int(rescuer.child)] += @reward(rescuer.child, captive.child)
    }
  }

  for at, points in earned { @totals[at] += points }
  after = @hiders().map(hider => Hider {
    ..hider,
    is_caught: if hider.is_caught {
      not rescuers.has(hider.child)
    } else {
      fates[hider.child] is :caught(_)
    },
  })

  _ = @contest.look(facing)
  expect @hiders() == after
  News { fates, earned, rescuers, failures }
}

// A point for each of the five squares around the seeker that the spot is in.
fn creeping(eye: Spot, spot: Spot) -> Int {
  [1, 2, 3, 4, 5].count(paces => {
    (spot.east - eye.east).abs() <= paces and (spot.north - eye.north).abs() <= paces
  })
}

fn Story.report_look(edit self, news: News) {
  @say("The seeker looks {@pose().facing}.")
  for at, child in Child.all {
    gain = if news.earned[at] > 0 { "(+{news.earned[at]})" } else { "" }
    freed = news.rescuers.get(child).map(rescuers => "FREED by {listed(rescuers)}")
    fate = news.fates.get(child).map(fate => in_words(fate)) else freed else "(standing still)"
    @say("{@score(child)} {gain.pad_end(6)} {fate}")
  }

  for line in news.failures { @say(line) }
}

fn Story.score(self, child: Child) -> Text {
  label = if @player == child { "you" } else { @contest.tempers[Int(child)].name }
  "  {child.title} ({label})".pad_end(14) + "{@totals[Int(child)]}".pad_start(4)
}

fn Story.report_ending(edit self) {
  @say("")
  @say("Final scores")
  best = @totals.max() else panic("there are seven totals")
  for total in reverse 0..best + 1 {
    for hider in @hiders().filter(hider => @totals[Int(hider.child)] == total) {
      @say(@score(hider.child) + if hider.is_caught { "  caught" } else { "  free" })
    }
  }

  if @free().is_empty() {
    return @say("Everyone is caught by turn {@turn}. The seeker wins!")
  }

  winners = Child.all.filter(child => @totals[Int(child)] == best)
  verb = if winners.size > 1 { "share the win" } else { "wins" }
  @say("It's suppertime, with {7 - @free().size} of 7 caught. {listed(winners)} {verb}!")
}

fn in_words(fate: Fate) -> Text {
  match fate {
    :out_of_view => "out of view"
    :hidden(covers) => "hidden by {listed(covers)}"
    :caught([]) => "CAUGHT"
    :caught(traitors) => "CAUGHT, betrayed by {listed(traitors)}"
  }
}

fn listed(children: [Child]) -> Text {
  match children {
    [only] => only.title
    [one, other] => "{one.title} and {other.title}"
    else => "{children[0].title}, {listed(children[1..])}"
  }
}

// The seeker's view as it is, with the cover for the smallest child who's free.
fn Story.draw_view(edit self, shown: [Hider]) {
  @draw([@pose()], shown, @free().first()?.child else Child.ada, [])
}

fn Story.draw(edit self, looks: [Pose], shown: [Hider], measure: Child, take notes: List<Text>) {
  notes.push("@ seeker, A free, a caught")
  notes.push(if looks.size > 1 { ". in one look, : in more" } else { ". in view" })
  notes.push("# caught cover for {measure.title}")
  if not shown.all(hider => hider.is_caught) { notes.push("+ cover that can still move") }

  for at, row in referee.map(@pose().spot, looks, shown, measure, @player) {
    @say("{row}  {notes.get(at) else ""}".trim_end())
  }
}

data Way { word: Text, name: Text, east: Int, north: Int }

// Clockwise, as the headings are, and then staying put.
const ways: List<Way> = [
  Way { word: "n", name: "north", east: 0, north: 1 },
  Way { word: "ne", name: "northeast", east: 1, north: 1 },
  Way { word: "e", name: "east", east: 1, north: 0 },
  Way { word: "se", name: "southeast", east: 1, north: -1 },
  Way { word: "s", name: "south", east: 0, north: -1 },
  Way { word: "sw", name: "southwest", east: -1, north: -1 },
  Way { word: "w", name: "west", east: -1, north: 0 },
  Way { word: "nw", name: "northwest", east: -1, north: 1 },
  Way { word: "stay", name: "stay", east: 0, north: 0 },
]

fn Way.from(self, spot: Spot) -> Spot? {
  (east, north) = (spot.east + @east, spot.north + @north)
  if east.abs() <= 9 and north.abs() <= 7 { Spot { east, north } } else { none }
}

fn way_between(from: Spot, to: Spot) -> Way {
  ways.first_where(way => way.from(from) == to) else panic("a move is one pace at most")
}
