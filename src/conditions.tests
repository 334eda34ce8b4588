test verdict {
  :all_succeeded, Tally {}                              => :met
  :all_succeeded, Tally { succeeded: 2 }                => :met
  :all_succeeded, Tally { succeeded: 2, pending: 1 }    => :undecided
  :all_succeeded, Tally { unsuccessful: 1, pending: 1 } => :impossible
  :any_succeeded, Tally {}                              => :impossible
  :any_succeeded, Tally { succeeded: 1, unsuccessful: 1, pending: 1 } => :met
  :any_succeeded, Tally { unsuccessful: 2, pending: 1 } => :undecided
  :any_succeeded, Tally { unsuccessful: 2 }             => :impossible
  :at_least(0), Tally { pending: 1 }                    => :met
  :at_least(2), Tally { succeeded: 2, pending: 1 }      => :met
  :at_least(2), Tally { succeeded: 1, unsuccessful: 1, pending: 1 } => :undecided
  :at_least(2), Tally { unsuccessful: 2, pending: 1 }   => :impossible
  :all_ended, Tally {}                                  => :met
  :all_ended, Tally { succeeded: 1, unsuccessful: 1 }   => :met
  :all_ended, Tally { unsuccessful: 1, pending: 1 }     => :undecided
}
