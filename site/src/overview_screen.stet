// A hunt's front page.
import locale
import ../../src/hunts { Summary }
import ../../src/news
import ../../src/teams
import ./guess_parts { matching_advice }
import ./hunt_layout { HuntLayout }
import ./news_card { NewsCard }
import ./next_stage { NextStage }
import ./team_parts { JoinCard, TeamCard }

view Overview(hunt_id: Text, code: Text = "") at "/hunts/{hunt_id}" in HuntLayout {
  live hunt = await Server.hunts.one(hunt_id)
  live items = await Server.news.list(hunt_id)
  live rosters = await Server.teams.list(hunt_id)

  <div class="with-aside">
    <div class="stack">
      if not @hunt.details.introduction.is_blank() {
        <p class="card prose">{@hunt.details.introduction}</p>
      }
      <NewsCard hunt_id={hunt_id} items={@items} is_organizer={@hunt.is_organizer}/>
      <HowItWorks
        help_per_week={@hunt.details.help_per_week}
        has_asked={@rosters.any(it => it.has_asked)}
      />
    </div>
    <aside class="stack">
      if @rosters.first_where(it => it.is_mine) is some(team) {
        if @hunt.phase is :running {
          <a class="button primary" href="/hunts/{hunt_id}/clues">"Go to your clues"</a>
        }
        <TeamCard hunt_id={hunt_id} team={team}/>
      } else if @hunt.phase is :draft {
        <NextStage hunt={@hunt}/>
      } else if not @hunt.is_organizer and @hunt.phase is not :ended {
        if @hunt.why_barred is some(reason) {
          <p class="card inviting">{reason}</p>
        } else {
          <JoinCard hunt_id={hunt_id} code={code}/>
        }
      }
      <Facts hunt={@hunt}/>
    </aside>
  </div>
}

view Facts(hunt: Summary) {
  <dl class="card facts">
    <div><dt>"Starts"</dt><dd>{locale.date_time(hunt.details.starts)}</dd></div>
    <div><dt>"Ends"</dt><dd>{locale.date_time(hunt.details.ends)}</dd></div>
    <div><dt>"Team size"</dt><dd>"Up to {hunt.details.team_size}"</dd></div>
    <div><dt>"Organizer"</dt><dd>{hunt.organizer}</dd></div>
  </dl>
}

view HowItWorks(help_per_week: Int, has_asked: Bool) {
  <h2>"How it works"</h2>
  <ul class="how muted">
    <li>"Solving clues opens new ones. A clue that's open stays open."</li>
    <li>{matching_advice}</li>
    <li>"A wrong guess costs nothing, but after a flurry of them you'll have to wait a little."</li>
    if help_per_week > 0 {
      <li>
        "If you're stuck, ask the organizer privately at the clue. "
        "Every team gets {help_per_week.with_noun("help request")} at the start, "
        "and again each week until the end. Unused ones carry over."
      </li>
    }
    if help_per_week > 0 or has_asked {
      <li>
        "You can change teams until yours sends its first guess or asks for help. "
        "A request that's withdrawn doesn't count."
      </li>
    } else {
      <li>"You can change teams until yours sends its first guess."</li>
    }
    <li>"If the organizer later accepts one of your guesses, it counts from when you sent it."</li>
    <li>
      "The team with the most clues solved wins. If it's level, whoever got there first does."
    </li>
  </ul>
}
