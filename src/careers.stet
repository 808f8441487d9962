// What a list of events says about one hire, with no chains, money or indexes. Only claims use this
// module, to say that the code has stored what it was told, so it must call none of that code.
import time { Date }
import ./attendance { Attendance }
import ./history { Event, Fact }
import ./money { Amount }
import ./terms { Name, Reason, Terms }

pub spec data Exit { last_day: Date, reason: Reason, days_served: Int }
pub spec type Phase = offered | withdrawn | working(Attendance) | left(Exit)

pub spec data Career {
  terms: Terms,
  first_hire: Name,  // of their chain
  salary: Amount,
  phase: Phase,
}

// Whether this can happen to a hire who has had an offer.
pub spec fn Career.allows(self, date: Date, fact: Fact) -> Bool {
  match fact {
    :offer(_) | :replacement_offer(_) => false
    :withdrawal | :start(_) => @phase is :offered
    :correction(_) => @phase is not :withdrawn
    :leave(leave) => @phase is :working(_) and not (leave.last_day is some(last) and last < date)
    :departure(_) => @phase is :working(_)
    :guarantee_claim(_) => @phase is :left(_)
  }
}

pub spec fn Career.then(self, date: Date, fact: Fact) -> Career {
  match (fact, @phase) {
    (:withdrawal, :offered) => Career { ..self, phase: :withdrawn }
    (:start(start), :offered) => Career {
      ..self,
      salary: start.salary else @salary,
      phase: :working(Attendance { started: date.day_number() }),
    }
    (:correction(correction), _) => Career { ..self, salary: correction.salary }
    (:leave(leave), :working(so_far)) if @terms.leave_pauses_guarantee => Career {
      ..self,
      phase: :working(so_far.with_leave(date, leave.last_day)),
    }
    (:departure(departure), :working(so_far)) => {
      days_served = so_far.days_before(date.day_number())
      Career {
        ..self,
        phase: :left(Exit { last_day: date, reason: departure.reason, days_served }),
      }
    }
    else => self
  }
}
