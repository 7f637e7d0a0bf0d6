// The sums of the scorecards of some jobs.
import ./odds { Parts }
import ./scorecard { Scorecard }

pub data Totals {
  jobs: Int = 0,
  par: Parts = 0,
  choices: Parts = 0,
  luck: Parts = 0,
  hinted: Int = 0,
}

pub fn Totals.for_job(card: Scorecard) -> Totals {
  claim if card.adds_up() {
    result.par.units + result.choices.units + result.luck.units == card.last_forecast().units
  }

  Totals {
    jobs: 1,
    par: card.par,
    choices: card.rows.sum(row => row.choice),
    luck: card.rows.sum(row => row.luck),
    hinted: card.rows.count(row => row.is_hinted),
  }
}

pub fn Totals.plus(self, other: Totals) -> Totals {
  Totals {
    jobs: @jobs + other.jobs,
    par: @par + other.par,
    choices: @choices + other.choices,
    luck: @luck + other.luck,
    hinted: @hinted + other.hinted,
  }
}
