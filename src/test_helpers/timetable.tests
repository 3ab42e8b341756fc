// A company that lives by the minute. Its servers check in and try their partners at their own
// minutes, and an attempt may still be running at a check-in.
import random
import ../instructions { PartnerView }
import ./company { first_monday, number_of, Company }

// The minutes at which a server checks in, of every 5, and tries its partners, of every 15.
pub data Rhythm {
  checks_in: Int,
  tries: Int,
  longest_attempt: Int = 0,  // In minutes. An attempt ends within its quarter of an hour.
}

pub data Attempt { partner: PartnerView, ends_at: Moment }

pub data Routine { rhythm: Rhythm, partners: List<PartnerView> = [], running: List<Attempt> = [] }

pub data Timetable {
  company: Company,
  routines: List<Routine>,
  rng: random.Rng,           // For the lengths of attempts.
  are_strict: Bool = false,  // Servers refuse a partner that isn't on their own list.
  now: Moment = first_monday,
}

// `rhythms` has one for each of the company's servers.
pub fn Timetable.new(take company: Company, rhythms: [Rhythm], seed: u32 = 0) -> Timetable {
  Timetable { company, routines: rhythms.map(rhythm => Routine { rhythm }), rng: random.new(seed) }
}

// Returns whether an exchange finished crossing between offices in this minute.
pub fn Timetable.live_a_minute(edit self) -> Bool {
  var has_crossed = false
  for number in 0..@routines.size {
    @follow_routine(number)
    for Attempt { partner, .. } in @routines[number].running.filter(it => it.ends_at == @now) {
      if @end_attempt(number, partner) and not partner.links.is_empty() { has_crossed = true }
    }

    @routines[number].running.retain(attempt => attempt.ends_at > @now)
  }

  @now += 1m
  has_crossed
}

// The server checks in, and begins its attempts, if this is the minute for either.
fn Timetable.follow_routine(edit self, number: Size) {
  edit routine = @routines[number]
  (rhythm, minute) = (copy routine.rhythm, @now.seconds() / 60)
  if minute % 5 == rhythm.checks_in {
    @company.send_report(number, @now)
    routine.partners = @company.partners_of(number, @now)
  }

  for partner in routine.partners {
    if minute % 15 == rhythm.tries and @company.is_open(partner, @now) {
      minutes = @rng.choice([0, rhythm.longest_attempt, @rng.below(rhythm.longest_attempt + 1)])
      routine.running.push(Attempt { partner, ends_at: @now + 1m * (minutes else 0) })
    }
  }
}

// Returns whether it succeeded. A partner that refuses it might as well be off.
fn Timetable.end_attempt(edit self, number: Size, partner: PartnerView) -> Bool {
  other = number_of(partner.server)
  is_refused = @are_strict and not @routines[other].partners.any(it => it.server == "{number}")
  @company.machines[other].is_on = not is_refused
  has_worked = @company.end_attempt(number, partner, @now)
  @company.machines[other].is_on = true
  has_worked
}
