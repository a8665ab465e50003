// Draws the tickets. All of the chance is here, before any policy is chosen, so that every policy
// is judged on the same conversations.
import random { Rng }
import ./calendar { Minute, Schedule, Span }
import ./desk { Desk, Region, Topic }
import ./holidays { Holidays }
import ./ledger { Move }

// `effort` is the working minutes that the move takes, apart from any rereading.
pub data Step { move: Move, effort: Int } where effort > 0

// A ticket's whole conversation. Its region, topic and priority are positions in the desk's lists.
pub data Script { opened: Minute, region: Int, topic: Int, priority: Int, steps: List<Step> }
  where steps.size > 0 and steps[steps.size - 1].move == :reply  // Only a reply resolves it.

// The tickets that one of a seed's runs opens during the period, earliest first.
pub fn draw(desk: Desk, period: Span, seed: Int, run: Int) -> List<Script> {
  var seeds = random.stream(seed, run), scripts = List<Script>()
  topic_shares = desk.topics.map(topic => F64(topic.share))
  priority_shares = desk.priorities.map(priority => F64(priority.share))
  for index, region in desk.regions {
    // With a generator each, a change to one region leaves the others' tickets as they were.
    var rng = random.new(seeds.next())
    schedule = region.schedule.value
    for opened in draw_arrivals(edit rng, region, period) {
      topic = rng.weighted(topic_shares) else panic("a desk has topics")
      priority = rng.weighted(priority_shares) else panic("a desk has priorities")
      steps = draw_conversation(edit rng, desk, region, desk.topics[topic])

      // A holiday's tickets are drawn and then left out, so that the others stay as they were.
      if schedule.holidays.is_empty() or schedule.has(opened) {
        scripts.push(Script { opened, region: index, topic, priority, steps })
      }
    }
  }

  scripts.sort_by_int(script => script.opened)
  scripts
}

// A Poisson process that only runs during the region's working hours, as if it had no holidays.
fn draw_arrivals(edit rng: Rng, region: Region, period: Span) -> List<Minute> {
  schedule = Schedule { ..region.schedule.value, holidays: Holidays([]) }
  mean_gap = F64(schedule.usual_weekly_minutes()) / region.tickets_per_week
  var arrivals = List<Minute>()
  for span in schedule.spans_in(period) {
    var offset = mean_gap * exponential(edit rng)
    while offset < F64(span.minutes()) {
      arrivals.push(span.start + (offset.floor().to_int() else panic("it's inside a span")))
      offset += mean_gap * exponential(edit rng)
    }
  }

  arrivals
}

fn draw_conversation(edit rng: Rng, desk: Desk, region: Region, topic: Topic) -> List<Step> {
  var steps = draw_round(edit rng, region, topic, topic.replies)
  while rng.chance(topic.reopen_percent / 100.0) {
    steps.push(draw_step(edit rng, :reopen, desk.reopens_after.minutes))
    steps.append(draw_round(edit rng, region, topic, max(topic.replies / 2.0, 1.0)))
  }

  steps
}

// From an opening or a reopening to the reply that resolves the ticket.
fn draw_round(edit rng: Rng, region: Region, topic: Topic, mean_replies: F64) -> List<Step> {
  replies = around(edit rng, mean_replies)

  // The desk tries a reply of its own before it escalates, unless there's only one.
  hardest = if replies == 1 { 1 } else { rng.between(2, replies) }
  var steps = List<Step>()
  for number in 1..=replies {
    if number > 1 {
      steps.push(draw_step(edit rng, :answer, region.answers_in.minutes))
    }

    if number == hardest and topic.escalation is some(escalation) {
      if rng.chance(escalation.percent / 100.0) {
        steps.push(draw_step(edit rng, :escalate, topic.reply_effort.minutes))
        steps.push(draw_step(edit rng, :investigate, escalation.effort.minutes))
      }
    }

    steps.push(draw_step(edit rng, :reply, topic.reply_effort.minutes))
  }

  steps
}

fn draw_step(edit rng: Rng, move: Move, mean_effort: Int) -> Step {
  Step { move, effort: around(edit rng, F64(mean_effort)) }
}

// A whole number from 1 up, with this mean. It's a gamma distribution of shape 2, which is seldom
// tiny and has a long tail. Rounding at random keeps the mean exact.
fn around(edit rng: Rng, mean: F64) -> Int {
  spread = (exponential(edit rng) + exponential(edit rng)) / 2.0

  // Every step takes a minute or more, so a number too large for an Int outlasts the calendar.
  (1.0 + (mean - 1.0) * spread + rng.float()).floor().to_int() else fail calendar.OffCalendar {}
}

fn exponential(edit rng: Rng) -> F64 { -(1.0 - rng.float()).ln() }
