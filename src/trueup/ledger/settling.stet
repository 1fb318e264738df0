// Works out the money that a change moves.
part of ledger

// Works out what each account that the change touches will be. Its claims carry those of
// `Account.after` up to `Ledger.record`, under the same headings.
fn Ledger.settle(self, change: Change) -> Map<AccountId, Step> {
  proved require change.touches_its_molds(@parts)
  proved require change.respreads_for_rounding(self)
  proved require change.restores_only_paid_forecasts(self)
  proved require every id, action in change.actions {
    @account(id).accrued + action.accrues(@account(id).surcharge()) >= 0
  }

  // -- Refusals --

  claim never panics

  // -- Records --

  // Just the accounts that the change has an action for are settled.
  claim if succeeds {
    every id: AccountId { result.has(id) == change.actions.has(id) }
  }

  // -- Cost --

  // An account's cost is the share that was last agreed, plus its shares of replacements.
  claim if succeeds {
    every id, step in result {
      step.account.agreed_cost == (change.action(id).new_cost() else @account(id).agreed_cost)
        and step.account.replacement_costs
          == @account(id).replacement_costs + change.action(id).added_cost()
    }
  }

  // -- Bills and refunds --

  // Each account, and each of its totals, moves by exactly what's billed or paid back.
  claim if succeeds {
    every id, step in result {
      step.account.recovered() == @account(id).recovered() + step.amounts.net()
    }
  }

  claim if succeeds {
    every id, step in result { step.amounts.itemizes(@account(id), step.account) }
  }

  // Its surcharges move by just those of the pieces that were shipped or rejected.
  claim if succeeds {
    every id, step in result {
      step.account.accrued
        == @account(id).accrued + change.action(id).accrues(@account(id).surcharge())
    }
  }

  // Only an excess is refunded, and a credit is paid unless a refund since its shipment covers it.
  claim if succeeds {
    every id, step in result {
      step.amounts.pays_back_fairly(@account(id), step.account, change.action(id).refunds_before())
    }
  }

  // A payment is billed whole, and the cap is the one that was last agreed.
  claim if succeeds {
    every id, step in result {
      step.account.cap == change.action(id).next_cap(@account(id).cap)
        and step.amounts.payment == change.action(id).payment(@account(id).owed())
    }
  }

  // -- Forecasts --

  // The forecast that's left recovers the cost, unless the surcharge is at its cap.
  claim if succeeds {
    every id, step in result {
      @forecast_after(change.part, id) <= max_quantity
        and is_on_course(
          step.account,
          @forecast_after(change.part, id),
          @unit_after(change, id.customer),
        )
    }
  }

  // With a cap or without, the shipment that ends the forecast leaves nothing owed.
  claim if succeeds {
    every id, step in result {
      if change.action(id) is :ship(_)
          and forecast_left(@parts, id) > 0
          and @forecast_after(change.part, id) == 0 {
        step.account.owed() == 0
      }
    }
  }

  // -- Surcharges --

  // A new rate is the lowest that recovers the cost over the forecast. With none left, it follows
  // the last rate.
  claim if succeeds {
    every id, step in result {
      if @forecast_after(change.part, id) > 0 {
        step.account.rate == @account(id).rate
          or (change.action(id) is not :ship(_)
            and step.account.needs_its_rate(
              @forecast_after(change.part, id),
              @unit_after(change, id.customer),
            ))
      } else {
        step.account.follows_last_rate(
          @account(id),
          change.action(id).respreads(),
          change.action(id).rejected_rate(),
          @unit_after(change, id.customer),
        )
      }
    }
  }

  // While any forecast is left, a surcharge never rises by more than is needed.
  claim if succeeds {
    every id, step in result {
      step.account.rose_only_as_needed(
        @account(id),
        @forecast_after(change.part, id),
        @unit_after(change, id.customer),
      )
    }
  }

  // A respread spreads what's owed evenly. Nothing else lowers a running surcharge.
  claim if succeeds {
    every id, step in result {
      if change.action(id).respreads() {
        is_spread_evenly(
          step.account,
          @forecast_after(change.part, id),
          @unit_after(change, id.customer),
        )
      } else {
        step.account.rate >= @account(id).surcharge()
      }
    }
  }

  // A surcharge is never set or started at more for a piece than is owed.
  claim if succeeds {
    every id, step in result {
      step.account.is_set_within_debt(@account(id), change.action(id).respreads())
    }
  }

  // -- Caps and true-ups --

  // A shipment or a forecast settles a capped account that has no forecast left. There's no other
  // true-up.
  claim if succeeds {
    every id, step in result {
      if @account(id).cap is not none
          and change.action(id).can_true_up()
          and @forecast_after(change.part, id) == 0 {
        step.account.owed() == 0
      } else {
        step.amounts.true_up == 0
      }
    }
  }

  // -- Whole yen --

  // A customer who's quoted in whole yen has whole surcharges.
  claim if succeeds {
    every id, step in result { step.account.is_rounded_to(@unit_after(change, id.customer)) }
  }

  // -- Lump sums --

  // A lump sum is charged only for a mold that's no longer used, and then nothing is left owed.
  claim if succeeds {
    every id, step in result {
      step.amounts.lump_sum == 0 or (@users.has(id) and @is_unused(id, change.part))
    }
  }

  claim if succeeds {
    every id, step in result {
      if @users.has(id) and @is_unused(id, change.part) { step.account.owed() == 0 }
    }
  }

  // -- Rejects --

  // A reject bills nothing that wasn't owed before.
  claim if succeeds {
    every id, step in result {
      if change.action(id) is :reject(_, _)
          and (@account(id).owed() == 0 or not @is_unused(id, change.part) or not @users.has(id)) {
        step.amounts.net() <= 0
      }
    }
  }

  // If no forecast was left, it never takes the surcharge above both the last rate and what its
  // pieces carried, apart from rounding.
  claim if succeeds {
    every id, step in result {
      if change.action(id) is :reject(_, billing) and forecast_left(@parts, id) == 0 {
        step.account.surcharge()
          < max(@account(id).rate, billing.rate) + sen_in(@unit_after(change, id.customer))
      }
    }
  }

  // If it reopens a mold with no forecast left, as many pieces again pay that off, if the cap
  // allows.
  claim if succeeds {
    every id, step in result {
      if change.action(id) is :reject(pieces, _)
          and @account(id).owed() == 0
          and @forecast_after(change.part, id) == 0 {
        is_on_course(step.account, pieces, @unit_after(change, id.customer))
      }
    }
  }

  var steps = Map<AccountId, Step>()
  for id, action in change.actions {
    before = @accounts.get(id) else Account.new()
    unit = @unit_after(change, id.customer)
    steps[id] = before.after(action, @demand(id, change.part), unit)

    // A shipment that ends the forecast has at least as many pieces as were left.
    prove if action is :ship(pieces)
        and forecast_left(@parts, id) > 0
        and @forecast_after(change.part, id) == 0 {
      forecast_left(@parts, id) <= pieces
        and (before.is_covered_by(forecast_left(@parts, id)) or before.is_at_cap(unit))
        and steps[id].account.owed() == 0
    }
  }

  steps
}

// What a customer's surcharges are rounded to, once the change has been stored.
fn Ledger.unit_after(self, change: Change, customer: Str) -> Unit {
  if change.rounding is some(new) and new.customer == customer { new.to } else { @unit(customer) }
}

// The demand on an account, once `changed` has been stored.
internal fn Ledger.demand(self, id: AccountId, changed: Part? = none) -> Demand {
  claim never panics
  claim if succeeds {
    (result is :no_longer_used) == (@users.has(id) and @is_unused(id, changed))
  }

  claim if succeeds { (result is :ongoing(_)) != @is_unused(id, changed) }
  claim if succeeds { result.remaining() == @forecast_after(changed, id) }

  claim if @forecast_after(changed, id) <= max_quantity { succeeds }

  var demand = Demand.not_started
  if @users.get(id) is some(users) {
    demand = :no_longer_used
    for part_id in users {
      invariant demand is :ongoing(_) or every other, part in @parts {
        not users.has(other)
          or _rest.has(other)
          or (changed is some(new) and new.id == other)
          or not part.uses_account(id)
      }

      invariant demand is :no_longer_used or not @is_unused(id, changed)
      invariant demand.remaining()
        == @parts.entry_list()
          .sum(entry => if _rest.has(entry.key) or (changed is some(new) and new.id == entry.key) {
            0
          } else {
            wanted(entry.value, id)
          })

      if changed is some(part) and part.id == part_id { continue }
      demand = with_part(demand, @parts[part_id], id)
    }
  }

  if changed is some(part) { with_part(demand, part, id) } else { demand }
}

fn with_part(demand: Demand, part: Part, id: AccountId) -> Demand {
  if not part.uses_account(id) { return demand }
  :ongoing(quantity(demand.remaining() + part.remaining()))
}

fn postings(steps: Map<AccountId, Step>) -> List<Posting> {
  claim every id: AccountId { posted(result, id) == net_of(steps, id) }
  claim every id: AccountId { times_posted(result, id) <= 1 }
  claim every id: AccountId {
    amounts_for(result, id) == (steps.get(id)?.amounts else Amounts {})
  }

  claim every posting in result {
    steps.get(AccountId { mold: posting.mold, customer: posting.customer }) is some(step)
      and step.amounts == posting.amounts
  }

  steps.filter_map((id, step) => {
    if step.amounts == Amounts {} { return none }
    Posting { mold: id.mold, customer: id.customer, amounts: step.amounts }
  })
}
