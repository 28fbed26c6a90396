// The rules for which distance is told. A distance is an echo's lag (see echoes.stet).
part of discovery

// A lag of 1 is left out, since that's the habit of keeping the same side or switching.
const shortest_lag = 2
const lag_count = echoes.longest_lag - shortest_lag + 1
const echo_cost = cost_among(lag_count)

// The echo at one lag, facing the way that the player leans, and how it fared against the model.
data Contender { echo: Echo, trial: Trial }

// Returns the echo to tell, and the evidence that there is one. The rules, in order:
// 1. If the game is an exact loop, that's the only contender. A shorter echo that nearly fits has
//    had more chances, so it could outweigh the loop itself. Otherwise the strongest is taken.
// 2. It has to be certain, since an echo is never a hint.
// 3. Unless it's an exact loop, it gives way to a shorter echo that will do as well,
// 4. and the one that's left has to stand out from the lags around it.
fn best_echo(counted: Tally, overlaps: Overlaps, groups: [Group]) -> (Echo, F64)? {
  claim if result is some((_, evidence)) { evidence > firm_evidence }

  contenders = List.filled_by(lag_count, i => try_lag(overlaps, groups, shortest_lag + i))
  best = contenders.first_where(one => one.is_exact_loop())
    else try contenders.max_by(one => one.evidence())

  evidence = best.evidence()
  if not (evidence > firm_evidence) { return none }
  if best.is_exact_loop() { return (best.echo, evidence) }

  echo = shortest_for(best, contenders)
  if stands_out(echo, counted) { (echo, evidence) } else { none }
}

fn try_lag(overlaps: Overlaps, groups: [Group], lag: Lag) -> Contender {
  parts = split_by_echo(overlaps, groups, lag)
  is_copied = compare(parts, :echo(Echo { lag, relation: :same })).over_coin() > 0.0
  echo = Echo { lag, relation: if is_copied { :same } else { :opposite } }
  Contender { echo, trial: compare(parts, :echo(echo)) }
}

fn Contender.evidence(self) -> F64 { @trial.surprise() - echo_cost }

// Whether the echo was never missed, in a game that's at least twice as long as its lag.
fn Contender.is_exact_loop(self) -> Bool {
  @trial.followed == @trial.chances and @trial.chances >= F64(@echo.lag)
}

// A loop shows about equally at each multiple of its length, or of its half if the other half is
// the opposite, so luck decides which is strongest. `contenders` has the shortest first.
fn shortest_for(longer: Contender, contenders: [Contender]) -> Echo {
  shorter = contenders.first_where(one => one.will_do_for(longer)) else return longer.echo
  shortest_for(shorter, contenders)
}

// A shorter echo will do if its own figures are certain, even if a known cue explains a part of it.
fn Contender.will_do_for(self, longer: Contender) -> Bool {
  implies(@echo, longer.echo)
    and @trial.surprise_to_coin() - echo_cost > firm_evidence
    and @trial.surprise() > firm_evidence
    and not clearly_beats(longer.trial, @trial)
}

// Whether following one echo twice or more amounts to the other. Two opposites make a copy.
fn implies(shorter: Echo, longer: Echo) -> Bool {
  if shorter.lag >= longer.lag or longer.lag % shorter.lag != 0 { return false }
  ends_opposite = shorter.relation is :opposite and (longer.lag / shorter.lag) % 2 == 1
  ends_opposite == (longer.relation is :opposite)
}

// Whether an echo's share of its chances is further above the model's than a shorter echo's is, by
// over three standard deviations. The deviation is that of a loop, whose slips cost both alike.
fn clearly_beats(longer: Trial, shorter: Trial) -> Bool {
  lead = (longer.followed - longer.expected) / longer.chances
    - (shorter.followed - shorter.expected) / shorter.chances
  deviation = (1.0 - shorter.followed / shorter.chances) * (2.0 / longer.chances).sqrt()
  lead > 3.0 * deviation
}

// Whether an echo fits better than the lags around it, by over three standard deviations. The model
// takes each habit to be steady, so one that changes in mid-game surprises it at every lag, and so
// does a loop of heads and tails. Those lift nearby lags alike, but may lift the odd ones and the
// even ones differently.
fn stands_out(echo: Echo, counted: Tally) -> Bool {
  Echo { lag, relation } = echo
  usual = if lag == 2 {
    // All the even lags are its multiples, so it has to beat the odd ones, whichever way they lean.
    max(share_followed(counted, [1, 3], :same), share_followed(counted, [1, 3], :opposite))
  } else {
    nearby = [lag - 4, lag - 2, lag + 2, lag + 4].filter_map(other => Lag.of(other))
    share_followed(counted, nearby.filter(other => other % lag != 0), relation)
  }

  share = share_followed(counted, [lag], relation)
  chances = F64(counted.echoes.figures(lag, relation).chances)
  share - usual > 3.0 * (share * (1.0 - share) / chances).sqrt()
}

// The share of their chances in which the echoes at these lags were followed.
fn share_followed(counted: Tally, lags: [Lag], relation: Relation) -> F64 {
  figures = lags.map(lag => counted.echoes.figures(lag, relation))
  F64(figures.sum(one => one.followed)) / F64(figures.sum(one => one.chances))
}
