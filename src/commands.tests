// Compares the server's replies with those of the plain model in model/shop.tests.
import ./model/harness { Server }
import ./model/shop { Model }
import ./model/steps { Connection, Customer, KeyName, paths_to_each_stage, Step, Verb }

fn expect_agreement(steps: [Step]) {
  var server = Server(), model = Model {}
  for step in steps {
    server.now += 1s  // so that no two steps have the same time
    expect server.apply(step) == model.apply(step, server.now)

    // Either role may read.
    reader: Connection = if model.permissions.size % 2 == 0 { :lou } else { :back }
    expect server.send(reader, "REVIEW") == model.review()
    expect server.send(reader, "CUSTOMERS") == model.customers()
    for customer in Customer.all {
      expect server.send(reader, "BALANCE {customer.name}") == model.balance(customer)
      expect server.send(reader, "HISTORY {customer.name}") == model.history(customer)
      expect server.send(reader, "KEYS {customer.name}") == model.keys(customer)
    }

    for key in KeyName.all {
      expect server.send(reader, "KEY {key.name}") == model.key(key)
      expect server.send(reader, "COPIES {key.name}") == model.copies(key)
    }

    for permission in model.permissions {
      expect server.send(reader, "SHOW {permission.id}") == "OK {permission.record()}"
    }
  }
}

test "any steps in a busy shop agree with the model" (steps: List<Step>) {
  opening: List<Step> = [
    :allow(:lou, :ada, 3),
    :request(:front, :ada, :door),
    :present(:front, :start, 0),
    :request(:back, :ada, :door),
  ]
  expect_agreement(opening + steps)
}

// Generated steps seldom get as far as a dispute by themselves.
test "any steps after a write-off and a dispute agree with the model" (steps: List<Step>) {
  var opening: List<Step> = [:allow(:lou, :ada, 1)]
  for _ in 0..2 {
    opening += [
      :request(:front, :ada, :door),
      :present(:front, :start, 0),
      :restart,
      :present(:lou, :destroy, 0),
    ]
  }

  opening.push(:present(:front, :confirm, 0))
  expect_agreement(opening + steps)
}

test "each command from each caller agrees with the model, at each stage of a permission" {
  paths = paths_to_each_stage()
  var steps: List<Step> = [:allow(:lou, :ada, 1), :request(:back, :ada, :door)]
  steps.extend(paths[each(0..paths.size)])

  // No permission has the age 1.
  steps.push(:present(each(Connection.all), each(Verb.all), each(0, 1)))
  steps.push(:request(:back, :ada, :door))
  expect_agreement(steps)
}

test "each registration agrees with the model, whoever has the key and its permissions" {
  var steps: List<Step> = [:allow(:lou, :ada, 3), :request(:front, :ada, :door)]
  if each(false, true) {
    steps += [:allow(:lou, :bo, 1), :request(:front, :bo, :door)]
  }

  if each(false, true) { steps.push(:register(:lou, :door, :ada, 2)) }

  connection: Connection = each(:lou, :front)
  register: Step = :register(connection, :door, each(Customer.all), each(0, 1, 2, 3))
  steps += [register, :unregister(connection, :door), :unregister(connection, :door), register]
  expect_agreement(steps)
}

test "each command agrees with the model, at each stage, once the permission's key is registered" {
  paths = paths_to_each_stage()
  var steps: List<Step> = [
    :allow(:lou, :ada, 1),
    :allow(:lou, :bo, 1),
    :request(:back, :ada, :door),
  ]
  steps.extend(paths[each(0..paths.size)])

  // The permission is for the key's owner, for someone else, or for a key that Ada didn't register.
  (key, owner) =
    each((KeyName.door, Customer.ada), (KeyName.door, Customer.bo), (KeyName.shed, Customer.ada))
  steps.push(:register(:lou, key, owner, each(0, 1)))
  steps.push(:present(each(:front, :lou), each(Verb.all), 0))
  for customer in Customer.all { steps.push(:request(:back, customer, :door)) }
  expect_agreement(steps)
}

test "any steps in a shop with a registered key agree with the model" (steps: List<Step>) {
  opening: List<Step> = [
    :allow(:lou, :ada, 3),
    :allow(:lou, :bo, 3),
    :request(:front, :bo, :door),
    :register(:lou, :door, :ada, 2),
    :request(:front, :ada, :door),
    :present(:front, :start, 0),
    :restart,
    :present(:lou, :destroy, 0),
  ]
  expect_agreement(opening + steps)
}

test "each correction agrees with the model, at each stage, whoever has the new key" {
  paths = paths_to_each_stage()
  var steps: List<Step> = [
    :allow(:lou, :ada, 1),
    :allow(:lou, :bo, 1),
    :request(:back, :ada, :door),
  ]
  steps.extend(paths[each(0..paths.size)])
  if each(false, true) {
    steps.push(:register(:lou, :shed, each(Customer.all), each(0, 1)))
  }

  // The door is the key that it already has, and no permission has the age 1.
  for key in KeyName.all {
    steps += [:correct(:front, 0, key), :correct(:front, 1, key), :correct(:lou, 1, key)]
    for _ in 0..2 { steps.push(:correct(:lou, 0, key)) }
  }

  expect_agreement(steps)
}

test "each command agrees with the model, at each stage, between a correction and its undoing" {
  paths = paths_to_each_stage()
  var steps: List<Step> = [:allow(:lou, :ada, 1), :request(:back, :ada, :door)]
  steps.extend(paths[each(0..paths.size)])
  steps += [
    :register(:lou, :shed, :ada, each(0, 1)),
    :correct(:lou, 0, :shed),
    :present(each(:front, :lou), each(Verb.all), 0),
    :register(:lou, :door, :ada, 1),
    :correct(:lou, 0, :door),
  ]
  expect_agreement(steps)
}

test "any steps after a correction off another's key agree with the model" (steps: List<Step>) {
  opening: List<Step> = [
    :allow(:lou, :ada, 3),
    :allow(:lou, :bo, 3),
    :request(:front, :bo, :door),
    :request(:front, :ada, :door),
    :request(:front, :ada, :door),
    :register(:lou, :door, :bo, 3),
    :register(:lou, :shed, :ada, 2),
    :correct(:lou, 0, :shed),
  ]
  expect_agreement(opening + steps)
}

test "a corrected permission's start agrees with the model, at each stage, whoever has each name" {
  paths = paths_to_each_stage()
  var steps: List<Step> = [
    :allow(:lou, :ada, 1),
    :allow(:lou, :bo, 1),
    :request(:back, :ada, :door),
  ]
  steps.extend(paths[each(0..paths.size)])
  steps += [:register(:lou, :shed, :ada, 1), :correct(:lou, 0, :shed), :unregister(:lou, :shed)]
  for key in KeyName.all {
    if each(false, true) { steps.push(:register(:lou, key, each(Customer.all), 1)) }
  }

  steps += [:present(:front, :start, 0), :unregister(:lou, :door), :present(:front, :start, 0)]
  expect_agreement(steps)
}

test "a disputed cut holds a copy as in the model, whoever it's for and whichever key it has now" {
  customer = each(Customer.all)
  var steps: List<Step> = [:allow(:lou, :ada, each(1, 2, 3)), :allow(:lou, :bo, 1)]
  for _ in 0..2 {
    steps += [
      :request(:front, customer, :door),
      :present(:front, :start, 0),
      :restart,
      :present(:lou, :destroy, 0),
    ]
  }

  steps.push(:present(:front, :confirm, 0))
  if each(false, true) { steps.push(:present(:front, :confirm, 1)) }
  steps += [:register(:lou, :door, :ada, each(0, 1, 2)), :register(:lou, :shed, customer, 1)]
  if each(false, true) { steps.push(:correct(:lou, 0, :shed)) }

  steps += [:request(:back, :ada, :door), :request(:back, customer, :shed)]
  steps += [:request(:back, :ada, :door), :correct(:lou, 0, :shed)]
  expect_agreement(steps)
}
