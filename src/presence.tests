import ./tests/helpers/sample { away, during, home }

// Judges a picture that was taken within a minute of this time.
fn verdict(shirt: Shirt, activity: Activity, time: Int?) -> Str {
  window = time.map(second => Span { first: second - 60, last: second + 60 })
  match conflict(sample.record(), shirt, activity, window) else return "possible" {
    :never_played => "never played"
    :never_did(_) => "never did"
    :not_yet_on(_) => "not yet on"
    :already_off(_) => "already off"
    :did_at_other_times(_, _) => "other time"
  }
}

test verdict {
  home(9), :playing, during("65")                         => "possible"
  home(9), :playing, during("67")                         => "already off"
  home(9), :playing, none                                 => "possible"
  home(9), :unstated, during("80")                        => "possible"
  home(9), :off_field, during("80")                       => "possible"
  away(4), :playing, during("80")                         => "already off"
  home(14), :playing, during("60")                        => "not yet on"
  home(14), :playing, during("61")                        => "possible"
  home(14), :playing, during("46") - 600                  => "possible"
  home(12), :playing, during("10")                        => "never played"
  home(12), :playing, none                                => "never played"
  home(12), :playing, during("1") - 1800                  => "possible"
  home(6), :event(:goal, :recalled), none                 => "never did"
  away(5), :event(:goal, :live), during("84")             => "never did"
  away(5), :event(:own_goal, :live), during("84")         => "possible"
  home(9), :event(:goal, :live), during("25")             => "possible"
  home(9), :event(:goal, :live), during("58")             => "other time"
  home(9), :event(:goal, :live), during("45+2")           => "other time"
  home(9), :event(:goal, :live), during("90") + 900       => "possible"
  home(9), :event(:goal, :live), none                     => "possible"
  home(9), :event(:goal, :recalled), during("5")          => "possible"
  away(4), :event(:dismissal, :aftermath), during("80")   => "possible"
  away(4), :event(:dismissal, :aftermath), during("12")   => "other time"
  away(15), :event(:coming_on, :live), during("46") - 300 => "possible"
}
