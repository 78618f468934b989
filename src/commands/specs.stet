// The terms that the claims on `run` are written in. None of this runs. Keep it apart from the code
// that it checks, or one slip would change both.
part of commands

// ## Allowances and keys

spec fn allowance_of(state: State, name: Name) -> Int {
  state.customers.row(name)?.allowance else 0
}

// Whether this permission's customer has a copy left.
spec fn has_copy_left(state: State, id: PermissionId) -> Bool {
  state.permissions.row(id) is some(permission)
    and state.counted(permission.customer) < allowance_of(state, permission.customer)
}

// Whether this key is registered to anyone but this customer.
spec fn is_anothers(state: State, key: Name, customer: Name) -> Bool {
  state.registrations.row(key) is some(registration) and registration.owner != customer
}

// Whether this key isn't registered, though this customer owns one that is.
spec fn may_be_misspelled(state: State, key: Name, customer: Name) -> Bool {
  state.registrations.row(key) is none
    and any owned: Name { state.registrations.row(owned)?.owner == customer }
}

spec fn is_key_full(state: State, key: Name) -> Bool {
  state.registrations.row(key) is some(registration)
    and state.counted_for_key(key) >= registration.limit
}

// Whether disputed cuts and what counts together fill this customer's allowance or this key's
// limit.
spec fn is_full_with_disputes(state: State, name: Name, key: Name) -> Bool {
  state.counted(name) + state.disputed(name) >= allowance_of(state, name)
    or (state.registrations.row(key) is some(registration)
      and state.counted_for_key(key) + state.disputed_for_key(key) >= registration.limit)
}

// Whether this permission's key is registered to anyone but its customer.
spec fn is_for_anothers_key(state: State, id: PermissionId) -> Bool {
  state.permissions.row(id) is some(permission)
    and is_anothers(state, permission.key, permission.customer)
}

spec fn is_for_full_key(state: State, id: PermissionId) -> Bool {
  state.permissions.row(id) is some(permission) and is_key_full(state, permission.key)
}

// ## Cuts

spec fn stage_of(state: State, id: PermissionId) -> Stage? { state.permissions.row(id)?.stage }

spec fn is_interrupted(stage: Stage?, sessions: Sessions) -> Bool {
  match stage {
    some(:started(_, session)) => sessions.has_ended(session)
    some(:aborted(_)) => true
    else => false
  }
}

spec fn may_have_made_a_key(stage: Stage?) -> Bool {
  stage is some(:started(_, _) | :aborted(_) | :finished(_, _))
}

// Whether a permission at this stage counts against its customer and its key.
spec fn holds_a_copy(stage: Stage?) -> Bool { stage is some(:unused) or may_have_made_a_key(stage) }

// Whether the caller is the station that started this cut.
spec fn is_own_cut(stage: Stage?, caller: Caller) -> Bool {
  match stage {
    some(:started(start, _) | :aborted(start) | :finished(start, _) | :destroyed(start, _)) => {
      caller.role is :station and start.by == caller.name
    }
    else => false
  }
}

// ## Disputes

spec fn dispute_of(state: State, id: PermissionId) -> Stamp? {
  if state.permissions.row(id) is some(permission) { permission.dispute } else { none }
}

spec fn dismissal_of(state: State, id: PermissionId) -> Stamp? {
  if state.permissions.row(id) is some(permission) { permission.dismissal } else { none }
}

// Whether this cut is disputed, or is destroyed again after a dispute.
spec fn was_disputed(state: State, id: PermissionId) -> Bool {
  stage_of(state, id) is some(:destroyed(_, _)) and dispute_of(state, id) is not none
}

// ## Corrections

// The name that a record gives as `was`, or else as its key.
spec fn name_asked_for(permission: Permission) -> Name {
  if permission.correction is some(correction) { correction.requested_key } else { permission.key }
}

// Whether the name that the station asked for is registered, and isn't this permission's key.
spec fn is_moved_off_registered_key(state: State, id: PermissionId) -> Bool {
  state.permissions.row(id) is some(permission)
    and state.registrations.row(name_asked_for(permission)) is not none
    and name_asked_for(permission) != permission.key
}

// ## Every command

// The permission that a command is about.
spec fn subject_of(command: Command, context: Context) -> PermissionId? {
  match command {
    :allow(_, _) | :register(_, _, _) | :unregister(_) => none
    :request(_, _) => context.new_id
    :cancel(id) | :start(id) | :confirm(id) | :abort(id) | :destroy(id) | :dismiss(id) => id
    :correct(id, _) => id
  }
}

// Whether this permission shows that the command has been carried out.
spec fn is_carried_out(command: Command, state: State, id: PermissionId) -> Bool {
  stage = stage_of(state, id)
  match command {
    :allow(_, _) | :register(_, _, _) | :unregister(_) => false
    :request(_, _) => stage is some(:unused)
    :cancel(_) => stage is some(:canceled(_))
    :start(_) => stage is some(:started(_, _))
    :confirm(_) => stage is some(:finished(_, _))
    :abort(_) => stage is some(:aborted(_))
    :destroy(_) => stage is some(:destroyed(_, _))
    :dismiss(_) => was_disputed(state, id) and dismissal_of(state, id) is not none
    :correct(_, key) => state.permissions.row(id)?.key == key
  }
}

spec fn is_signed(stamp: Stamp, context: Context) -> Bool {
  stamp.by == context.caller.name and stamp.at == context.now
}

// Whether the step that brought a permission to its stage has this caller's name and time.
spec fn is_last_step_signed(permission: Permission, context: Context) -> Bool {
  match permission.stage {
    :unused => is_signed(permission.issued, context)
    :started(start, session) => is_signed(start, context) and session == context.session
    :canceled(stamp) | :finished(_, stamp) | :destroyed(_, stamp) => is_signed(stamp, context)
    :aborted(_) => true  // Giving up isn't a step in the record.
  }
}

// Whether each step that's in `later` and not in `earlier` has this caller's name and time.
spec fn are_new_steps_signed(earlier: Permission?, later: Permission, context: Context) -> Bool {
  match earlier {
    none => is_last_step_signed(later, context)
    some(from) => (later.stage == from.stage or is_last_step_signed(later, context))
      and (later.dispute == from.dispute or (later.dispute is some(it) and is_signed(it, context)))
      and (later.dismissal == from.dismissal
        or (later.dismissal is some(it) and is_signed(it, context)))
  }
}

// Whether a refusal's reason is true, as refusal.stet words it. This leaves out which reason is
// given when several are true.
spec fn is_true_reason(reason: Refusal, state: State, command: Command, context: Context) -> Bool {
  stage = if subject_of(command, context) is some(id) { stage_of(state, id) } else { none }
  match reason {
    :forbidden => match context.caller.role {
      :station => command is :allow(_, _)
        | :register(_, _, _)
        | :unregister(_)
        | :destroy(_)
        | :dismiss(_)
        | :correct(_, _)
      :locksmith => command is :request(_, _) | :start(_) | :abort(_)
    }
    :unknown_customer =>
      command is :request(name, _) | :register(_, name, _) and state.customers.row(name) is none
    :allowance_full => match command {
      :request(name, _) => state.counted(name) >= allowance_of(state, name)
      :confirm(id) => stage is some(:destroyed(_, _)) and not has_copy_left(state, id)
      else => false
    }
    :key_full => match command {
      :request(_, key) => is_key_full(state, key)
      :confirm(id) => stage is some(:destroyed(_, _)) and is_for_full_key(state, id)
      :correct(_, key) => holds_a_copy(stage) and is_key_full(state, key)
      else => false
    }
    :disputed => command is :request(name, key) and is_full_with_disputes(state, name, key)
    :below_usage => match command {
      :allow(name, allowance) => allowance < state.counted(name)
      :register(key, _, limit) => limit < state.counted_for_key(key)
      else => false
    }
    :unknown_permission => stage is none
      and command is not :allow(_, _) | :register(_, _, _) | :unregister(_) | :request(_, _)
    :unknown_key => match command {
      :request(name, key) => may_be_misspelled(state, key, name)
      :unregister(key) | :correct(_, key) => state.registrations.row(key) is none
      else => false
    }
    :other_customer => match command {
      :request(name, key) | :register(key, name, _) => is_anothers(state, key, name)
      :start(id) => stage is some(:unused) and is_for_anothers_key(state, id)
      :correct(id, key) =>
        state.permissions.row(id) is some(it) and is_anothers(state, key, it.customer)
      else => false
    }
    :corrected =>
      command is :start(id) and stage is some(:unused) and is_moved_off_registered_key(state, id)
    :already_used => may_have_made_a_key(stage) or stage is some(:destroyed(_, _))
    :canceled => stage is some(:canceled(_))
    :not_started => stage is some(:unused)
    :other_station => stage?.start() is some(start) and start.by != context.caller.name
    :finished => stage is some(:finished(_, _))
    :still_cutting => stage is some(:started(_, _)) and not is_interrupted(stage, context.sessions)
    :destroyed => stage is some(:destroyed(_, _))
    :not_disputed => command is :dismiss(id) and not was_disputed(state, id)
    :login_required | :bad_token | :try_later | :unknown_command | :bad_arguments => false
  }
}
