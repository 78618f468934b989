// Compares the server's replies with those of the plain model in model/shop.tests.
import ./model/harness { Server }
import ./model/shop { Model }
import ./model/steps { Client, Connection, KeyName, paths_to_each_stage, Step, Verb }

fn expect_agreement(steps: [Step]) {
  var server = Server(), model = Model {}
  for step in steps {
    server.now += 1s  // so that no two steps have the same time
    expect server.apply(step) == model.apply(step, server.now)

    // Either role may read.
    reader: Connection = if model.slips.size % 2 == 0 { :lou } else { :back }
    expect server.send(reader, "REVIEW") == model.review()
    expect server.send(reader, "CUSTOMERS") == model.customers()
    for client in Client.all {
      expect server.send(reader, "BALANCE {client.name}") == model.balance(client)
      expect server.send(reader, "HISTORY {client.name}") == model.history(client)
      expect server.send(reader, "KEYS {client.name}") == model.keys(client)
    }

    for key in KeyName.all {
      expect server.send(reader, "KEY {key.name}") == model.key(key)
      expect server.send(reader, "COPIES {key.name}") == model.copies(key)
    }

    for slip in model.slips {
      expect server.send(reader, "SHOW {slip.id}") == "OK {slip.record()}"
    }
  }
}

test "any steps in a busy shop agree with the model" (steps: List<Step>) {
  opening: List<Step> = [
    :allow(:lou, :ada, 3),
    :request(:front, :ada, :door),
    :present(:front, :start, 0),
    :request(:back, :ada, :door),
  ]
  expect_agreement(opening + steps)
}

// Generated steps seldom get as far as a dispute by themselves.
test "any steps after a write-off and a dispute agree with the model" (steps: List<Step>) {
  var opening: List<Step> = [:allow(:lou, :ada, 1)]
  for _ in 0..2 {
    opening += [
      :request(:front, :ada, :door),
      :present(:front, :start, 0),
      :restart,
      :present(:lou, :destroy, 0),
    ]
  }

  opening.push(:present(:front, :confirm, 0))
  expect_agreement(opening + steps)
}

test "each command from each caller agrees with the model, at each stage of a permission" {
  paths = paths_to_each_stage()
  var steps: List<Step> = [:allow(:lou, :ada, 1), :request(:back, :ada, :door)]
  steps.extend(paths[each(0..paths.size)])

  // No permission has the age 1.
  steps.push(:present(each(Connection.all), each(Verb.all), each(0, 1)))
  steps.push(:request(:back, :ada, :door))
  expect_agreement(steps)
}

test "each registration agrees with the model, whoever has the key and its permissions" {
  var steps: List<Step> = [:allow(:lou, :ada, 3), :request(:front, :ada, :door)]
  if each(false, true) {
    steps += [:allow(:lou, :bo, 1), :request(:front, :bo, :door)]
  }

  if each(false, true) { steps.push(:register(:lou, :door, :ada, 2)) }

  connection: Connection = each(:lou, :front)
  register: Step = :register(connection, :door, each(Client.all), each(0, 1, 2, 3))
  steps += [register, :unregister(connection, :door), :unregister(connection, :door), register]
  expect_agreement(steps)
}

test "each command agrees with the model, at each stage, once the permission's key is registered" {
  paths = paths_to_each_stage()
  var steps: List<Step> = [
    :allow(:lou, :ada, 1),
    :allow(:lou, :bo, 1),
    :request(:back, :ada, :door),
  ]
  steps.extend(paths[each(0..paths.size)])

  // The permission is for the key's owner, for someone else, or for a key that Ada didn't register.
  (key, owner) =
    each((KeyName.door, Client.ada), (KeyName.door, Client.bo), (KeyName.shed, Client.ada))
  steps.push(:register(:lou, key, owner, each(0, 1)))
  steps.push(:present(each(:front, :lou), each(Verb.all), 0))
  for client in Client.all { steps.push(:request(:back, client, :door)) }
  expect_agreement(steps)
}

test "any steps in a shop with a registered key agree with the model" (steps: List<Step>) {
  opening: List<Step> = [
    :allow(:lou, :ada, 3),
    :allow(:lou, :bo, 3),
    :request(:front, :bo, :door),
    :register(:lou, :door, :ada, 2),
    :request(:front, :ada, :door),
    :present(:front, :start, 0),
    :restart,
    :present(:lou, :destroy, 0),
  ]
  expect_agreement(opening + steps)
}

test "each correction agrees with the model, at each stage, whoever has the new key" {
  paths = paths_to_each_stage()
  var steps: List<Step> = [
    :allow(:lou, :ada, 1),
    :allow(:lou, :bo, 1),
    :request(:back, :ada, :door),
  ]
  steps.extend(paths[each(0..paths.size)])
  if each(false, true) {
    steps.push(:register(:lou, :shed, each(Client.all), each(0, 1)))
  }

  // The door is the key that it already has, and no permission has the age 1.
  for key in KeyName.all {
    steps += [:correct(:front, 0, key), :correct(:front, 1, key), :correct(:lou, 1, key)]
    for _ in 0..2 { steps.push(:correct(:lou, 0, key)) }
  }

  expect_agreement(steps)
}

test "each command agrees with the model, at each stage, between a correction and its undoing" {
  paths = paths_to_each_stage()
  var steps: List<Step> = [:allow(:lou, :ada, 1), :request(:back, :ada, :door)]
  steps.extend(paths[each(0..paths.size)])
  steps += [
    :register(:lou, :shed, :ada, each(0, 1)),
    :correct(:lou, 0, :shed),
    :present(each(:front, :lou), each(Verb.all), 0),
    :register(:lou, :door, :ada, 1),
    :correct(:lou, 0, :door),
  ]
  expect_agreement(steps)
}

test "any steps after a correction off another's key agree with the model" (steps: List<Step>) {
  opening: List<Step> = [
    :allow(:lou, :ada, 3),
    :allow(:lou, :bo, 3),
    :request(:front, :bo, :door),
    :request(:front, :ada, :door),
    :request(:front, :ada, :door),
    :register(:lou, :door, :bo, 3),
    :register(:lou, :shed, :ada, 2),
    :correct(:lou, 0, :shed),
  ]
  expect_agreement(opening + steps)
}

test "a corrected permission's start agrees with the model, at each stage, whoever has each name" {
  paths = paths_to_each_stage()
  var steps: List<Step> = [
    :allow(:lou, :ada, 1),
    :allow(:lou, :bo, 1),
    :request(:back, :ada, :door),
  ]
  steps.extend(paths[each(0..paths.size)])
  steps += [:register(:lou, :shed, :ada, 1), :correct(:lou, 0, :shed), :unregister(:lou, :shed)]
  for key in KeyName.all {
    if each(false, true) { steps.push(:register(:lou, key, each(Client.all), 1)) }
  }

  steps += [:present(:front, :start, 0), :unregister(:lou, :door), :present(:front, :start, 0)]
  expect_agreement(steps)
}

test "a disputed cut holds a copy as in the model, whoever it's for and whichever key it has now" {
  client = each(Client.all)
  var steps: List<Step> = [:allow(:lou, :ada, each(1, 2, 3)), :allow(:lou, :bo, 1)]
  for _ in 0..2 {
    steps += [
      :request(:front, client, :door),
      :present(:front, :start, 0),
      :restart,
      :present(:lou, :destroy, 0),
    ]
  }

  steps.push(:present(:front, :confirm, 0))
  if each(false, true) { steps.push(:present(:front, :confirm, 1)) }
  steps += [:register(:lou, :door, :ada, each(0, 1, 2)), :register(:lou, :shed, client, 1)]
  if each(false, true) { steps.push(:correct(:lou, 0, :shed)) }

  steps += [:request(:back, :ada, :door), :request(:back, client, :shed)]
  steps += [:request(:back, :ada, :door), :correct(:lou, 0, :shed)]
  expect_agreement(steps)
}
