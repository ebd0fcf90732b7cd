// One day's tiffins, under a strip of the coming week.
import icons { Icon }
import time { Date }
import ../../src/days { Day, Progress, WeekDay }
import ./confirmed { Confirmed }
import ./layout { Shell }
import ./voting { Voting }
import ./words

view Home() at "/" in Shell {
  live day = await Server.days.day(none)
  live week = await Server.days.week()

  <DayPage key={@day.date} day={@day} week={@week}/>
}

view DayScreen(date: Date) at "/days/{date}" in Shell {
  live day = await Server.days.day(date)
  live week = await Server.days.week()

  <DayPage day={@day} week={@week}/>
}

view DayPage(day: Day, week: List<WeekDay>) {
  live heading = "{words.day_name(day.date, day.today)}'s tiffins"

  <title>{@heading}</title>
  <header>
    <hgroup><h1>{@heading}</h1><p>{words.full_date(day.date)}</p></hgroup>
    <WeekStrip week={week} shown={day.date}/>
  </header>
  match day.stage {
    :voting(vote) if not vote.dishes.is_empty() => <Voting day={day} vote={vote}/>
    :confirmed(packing) => <Confirmed
      day={day}
      confirmed={packing.lunch}
      packed_ids={packing.packed_ids}
      warnings={packing.warnings}
    />
    else => <NothingOffered day={day}/>
  }
}

table progress_label(progress: Progress) -> Str {
  :unplanned => "nothing offered"
  :voting    => "open for ticks"
  :confirmed => "menu confirmed"
}

view WeekStrip(week: List<WeekDay>, shown: Date) {
  <nav class="week" aria-label="The coming week">
    for i, day in week {
      <a
        href="/days/{day.date}"
        aria-label="{words.full_date(day.date)}: {progress_label(day.progress)}"
        aria-current={if day.date == shown { "date" }}
      >
        <small>
          if i == 0 { "Today" } else { {words.weekday(day.date, short: true)} }
        </small>
        <b>"{day.date.day}"</b>
        <span class="mark {day.progress.name}"></span>
      </a>
    }
  </nav>
}

view NothingOffered(day: Day) {
  <div class="card nothing">
    <img src="/tiffin.svg" alt=""/>
    if day.may_cook {
      <h2>"What could you make?"</h2>
      <p class="muted">"Offer up to eight dishes, and everyone ticks the ones they'd enjoy."</p>
      <a class="button primary" href="/days/{day.date}/offer">
        <Icon name={icons.chef_hat}/>"Offer dishes"
      </a>
    } else if day.date < day.today {
      <h2>"No menu was confirmed for this day"</h2>
    } else {
      <h2>"No dishes on offer yet"</h2>
      <p class="muted">"They'll appear here as soon as the cook adds them."</p>
    }
  </div>
}
