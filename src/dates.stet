// A paper's dates, and the dates that policies and journals count from them.
import json { Json }
import time { Date }

pub type Event = submission | acceptance | publication

// Together, these two limits keep every date that's counted inside the calendar.
const last_year = 9000
pub type Count = Int where 0 <= it <= 9999

// The dates of a paper. Those that are still to come are estimates.
pub data Timeline { submitted: Date, accepted: Date, published: Date }
  where submitted <= accepted <= published, "must be in the order submitted, accepted, published",
    published.year <= last_year, "must end by the year 9000"

pub Timeline is Json

pub fn Timeline.date_of(self, event: Event) -> Date {
  claim if event == :submission { result == @submitted }
  claim if event == :acceptance { result == @accepted }
  claim if event == :publication { result == @published }

  match event {
    :submission => @submitted
    :acceptance => @accepted
    :publication => @published
  }
}

// A deadline, or the end of an embargo.
pub type When = at(Event) | days_after(Count, Event) | months_after(Count, Event) | on(Date)

// If a count of months lands in a month that's too short, the date is that month's last day.
pub fn When.date(self, timeline: Timeline) -> Date {
  claim never panics
  claim match self {
    :at(event) => result == timeline.date_of(event)
    :days_after(days, event) => result.day_number() == timeline.date_of(event).day_number() + days
    :months_after(months, event) => is_months_after(result, months, timeline.date_of(event))
    :on(date) => result == date
  }

  match self {
    :at(event) => timeline.date_of(event)
    :days_after(days, event) => timeline.date_of(event).plus_days(days) else panic("out of range")
    :months_after(months, event) =>
      timeline.date_of(event).plus_months(months) else panic("out of range")
    :on(date) => date
  }
}

spec fn is_months_after(end: Date, months: Int, start: Date) -> Bool {
  end.year * 12 + end.month == start.year * 12 + start.month + months
    and end.day == min(start.day, time.days_in_month(end.year, end.month))
}

pub When is Shown {
  fn text(self) -> Text {
    match self {
      :at(event) => "at {event.name}"
      :days_after(1, event) => "1 day after {event.name}"
      :days_after(days, event) => "{days} days after {event.name}"
      :months_after(1, event) => "1 month after {event.name}"
      :months_after(months, event) => "{months} months after {event.name}"
      :on(date) => "{date}"
    }
  }
}

pub When is FromText {
  misfit = `must be like "at publication", "6 months after publication", "90 days after acceptance" or "2027-09-30"`

  fn read(text: Str) -> When? {
    match text.words().list() {
      ["at", event] => :at(try Event.from_name(event))
      [count, "day" | "days", "after", event] =>
        :days_after(try read_count(count), try Event.from_name(event))
      [count, "month" | "months", "after", event] =>
        :months_after(try read_count(count), try Event.from_name(event))
      else => :on(try Date.parse(text))
    }
  }
}

fn read_count(digits: Str) -> Count? { Count.of(try digits.parse_digits(10)) }

// A run of days that includes both of its ends. A missing end is open.
pub data Period { from: Date? = none, until: Date? = none }
  where is_in_order(from, until), "can't end before it starts"

pub Period is Json

fn is_in_order(first: Date?, second: Date?) -> Bool {
  if first is some(start) and second is some(end) { start <= end } else { true }
}

pub fn Period.includes(self, date: Date) -> Bool {
  claim result
    == not ((@from is some(start) and date < start) or (@until is some(end) and date > end))

  is_in_order(@from, date) and is_in_order(date, @until)
}
