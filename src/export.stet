// Lists a run's tickets as CSV, with a row for each ticket under each policy.
import csv { Csv }
import ./desk { Desk }
import ./policy { Policy }
import ./study { Study }
import ./ticket { Ticket }

data Row {
  policy: Text,
  ticket: Int,
  region: Text,
  skill: Text,
  priority: Text,
  opened: Text,
  minutes: Int,
  customer_minutes: Int,
  desk_minutes: Int,
  engineer_minutes: Int,
  replies: Int,
  late_replies: Int,
  late_resolution: Bool,
  escalations: Int,
  reopenings: Int,
  handovers: Int,
  rereading_minutes: Int,
}

Row is Csv

pub fn render(study: Study, run: Int) -> Text {
  var writer = csv.Writer.for_programs(',', :lf)
  writer.write_header<Row>()
  for policy in Policy.all {
    for index, ticket in study.play(policy, run) {
      row = row_for(study.desk, policy, index + 1, ticket)
      writer.write_record(row) catch _ { panic("a row has the header's columns") }
    }
  }

  writer.take_text()
}

fn row_for(desk: Desk, policy: Policy, number: Int, ticket: Ticket) -> Row {
  region = desk.regions[ticket.script.region]
  ledger = ticket.ledger
  Row {
    policy: policy.title,
    ticket: number,
    region: region.name,
    skill: ticket.skill,
    priority: desk.priorities[ticket.script.priority].name,
    opened: region.schedule.value.zone.format("%Y-%m-%dT%H:%M%:z", ledger.opened),
    minutes: ledger.life().minutes(),
    customer_minutes: ledger.with_customer,
    desk_minutes: ledger.with_desk,
    engineer_minutes: ledger.with_engineers,
    replies: ledger.replies,
    late_replies: ledger.late_replies,
    late_resolution: ledger.is_resolution_late(),
    escalations: ledger.count(:escalate),
    reopenings: ledger.count(:reopen),
    handovers: ticket.handovers,
    rereading_minutes: ticket.minutes_reread(),
  }
}
