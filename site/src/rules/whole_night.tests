// Plays generated evenings, and judges them only by what the room hears.
import ./evening { Card, Evening }
import ./fixtures { family, three_acts }
import ./held_card { HeldCard }
import ./night
import ./planner
import ./program { Act, ActId }
import ./script { script }
import ./sponsors { Presence, Sponsor, SponsorId }
import ./words { Language, Words }

type Few = Int where 0 <= it <= 4

type Step =
  | enroll(act: Few?, presence: Presence)
  | mark(Few, Presence)
  | turn_anonymous(Few)
  | withdraw(Few)
  | add_act(breaks: Few)
  | cut_act(Few)
  | read_next
  | pause
  | skip_break
  | take_back

const nine = night.at(21, 0)

// `heard` has the names on each card that was read, and `owed` those of the named sponsors.
type Hall { dance: Evening, heard: List<List<Text>> = [], owed: Map<Int, Text> = Map() }

fn Hall.read(edit self, card: Card) {
  lines = script(@dance, card)
  expect HeldCard(@dance, card).lines(@dance) == lines
  [spanish, english] = Language.all.map(language => {
    lines.map(line => line.in_language(language)).filter(line => line.contains("Núñez"))
  }) else panic("there are two languages")

  expect spanish == english
  expect spanish.all(name => @owed.values().has(name))
  expect @dance.record(card, nine)
  @heard.push(spanish)

  // Whoever is in the hall for the final act's last card doesn't have to wait for the closing.
  if card.occasion is :before_act(_) | :in_break(_)
      and @dance.upcoming_acts().is_empty()
      and @dance.next_break() is none {
    expect @only_absent_remain()
  }
}

fn Hall.only_absent_remain(self) -> Bool {
  @dance.unthanked().all(id => @dance.sponsors[id].is_absent())
}

fn Hall.play(edit self, step: Step, name: Str) {
  match step {
    :enroll(act, presence) => {
      id = @dance.add_sponsor(family(name, act: act.map(n => ActId(n)), presence: presence))
      @owed[Int(id)] = name
    }
    :mark(n, presence) => @dance.mark(SponsorId(n), presence)
    :turn_anonymous(n) => if @owed.swap_remove(n) is not none {
      @dance.revise_sponsor(SponsorId(n), Sponsor { name: none })
    }
    :withdraw(n) => {
      @dance.remove_sponsor(SponsorId(n)) catch :already_thanked { return }
      @owed.swap_remove(n)
    }
    :add_act(breaks) =>
      _ = @dance.add_act(Words("la rifa", "the raffle"), 10 + 10 * breaks, breaks: breaks)
    :cut_act(n) => @dance.remove_act(ActId(n))
    :read_next => @read(planner.next_card(@dance, nine))
    :pause => if planner.pause_card(@dance, nine) is some(card) {
      @read(card)
    } else {
      expect @only_absent_remain()
    }
    :skip_break => if @dance.next_break() is some(coming) {
      expect @dance.skip_break(coming, nine)
      @heard.push([])
    }
    :take_back => {
      @dance.take_back()
      _ = @heard.pop()
    }
  }
}

test "whatever happens, the room hears each name once, and no name that was withheld" (
  dinner_breaks: Few,
  steps: List<Step>,
) {
  var hall = Hall { dance: three_acts() }
  expect hall.dance.revise_act(Act { ..hall.dance.program.acts[0], breaks: dinner_breaks })
  for i, step in steps {
    if step is :take_back or not hall.dance.is_over() { hall.play(step, " Núñez  {i}") }
  }

  while not hall.dance.is_over() { hall.play(:read_next, "") }
  heard = hall.heard.flat_map(names => names)
  for _, name in hall.owed { expect heard.count(other => other == name) == 1 }
}
