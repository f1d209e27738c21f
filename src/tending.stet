// Adds and retires a gateway's generations.
import error
import io
import web
import ./board { Board }
import ./braking
import ./fleet { Fleet, Generation, SpareRoutes }
import ./gateway_api { GatewayApi }
import ./generations
import ./piloting
import ./store

// Runs until it's canceled. Each gateway has its own task, so a slow one holds up no other.
pub fn tend(gateway: GatewayApi, new_generation: Generation, poll: Duration) {
  board.repeat(gateway.name, poll, () => {
    board.survey(gateway)
    piloting.save_if_found(gateway.name)
    retire_if_free(gateway, new_generation, :keep)
    add_if_room(gateway, new_generation)
  })
}

fn add_if_room(gateway: GatewayApi, new_generation: Generation) {
  // A gateway is given only the new generation, and only if its own latest answer allows that.
  claim before GatewayApi.add(told, added) {
    added == new_generation
      and last Board.fleet returned known
      and known.gateways.has(told.name)
      and generations.should_add(known, told.name, added)
  }

  // The pilot is saved first, since the order may be carried out after the run has been killed.
  claim before GatewayApi.add(told, _) { piloting.save(told.name) returned _ }

  if not generations.should_add(Board.fleet(), gateway.name, new_generation) { return }
  piloting.save(gateway.name)
  gateway_api.require_success(gateway.with_retries(() => try_adding(gateway, new_generation)))
  board.log(gateway.name, "added generation {new_generation}")
  board.survey(gateway)
}

fn try_adding(gateway: GatewayApi, new_generation: Generation) -> web.SendResult {
  // Each try is decided afresh, on its own reading of the records.
  claim before Board.fleet { board.load_records returned _ }
  claim before GatewayApi.add(told, added) {
    GatewayApi.add never called
      and last Board.fleet returned known
      and known.gateways.has(told.name)
      and generations.should_add(known, told.name, added)
  }

  board.load_records()
  if not generations.should_add(Board.fleet(), gateway.name, new_generation) {
    fail error.other("the order to add generation {new_generation} is no longer allowed")
  }

  gateway.add(new_generation)
}

pub fn retire_if_free(gateway: GatewayApi, new_generation: Generation, spare_routes: SpareRoutes) {
  // The gateway is told to retire only what was decided on and saved.
  claim before GatewayApi.retire(told, retired) {
    last save_order(name, target, policy) returned ordered
      and name == told.name
      and target == new_generation
      and policy == spare_routes
      and ordered == retired
  }

  // This first look only saves a write to the disk at every poll.
  if generations.retirable(Board.fleet(), gateway.name, new_generation, spare_routes) is none {
    return
  }

  generation = save_order(gateway.name, new_generation, spare_routes) else return
  gateway_api.require_success(
    gateway.with_retries(
      () => try_retiring_if_free(gateway, generation, new_generation, spare_routes)
    )
  )
  board.log(gateway.name, "retired generation {generation}")
  board.survey(gateway)
}

fn try_retiring_if_free(
  gateway: GatewayApi,
  generation: Generation,
  new_generation: Generation,
  spare_routes: SpareRoutes,
) -> web.SendResult {
  // Each try is decided afresh, on its own reading of the records. So a halt stops it too.
  claim before Board.fleet { board.load_records returned _ }
  claim before GatewayApi.retire(told, retired) {
    GatewayApi.retire never called
      and last Board.fleet returned known
      and known.gateways.has(told.name)
      and generations.retirable(known, told.name, new_generation, spare_routes) == retired
  }

  board.load_records()
  if generations.retirable(Board.fleet(), gateway.name, new_generation, spare_routes)
      != generation {
    fail error.other("the order to retire generation {generation} is no longer allowed")
  }

  gateway.retire(generation)
}

// Decides under the records' lock, so that a laptop that has just been reinstated is counted.
fn save_order(name: Str, new_generation: Generation, spare_routes: SpareRoutes) -> Generation? {
  // The decision is given the records that were just read, with any halts that the run has added,
  // and the gateways' latest answers.
  claim before store.load { io.lock returned _ }
  claim before generations.order_retirement(given, _, _, _, _) {
    last store.load returned loaded and braking.keeps_decisions(loaded, given.records)
  }

  claim before generations.order_retirement(given, _, _, _, _) {
    last Board.fleet returned known
      and identical(given.gateways, known.gateways)
      and identical(given.pilot, known.pilot)
  }

  claim before generations.order_retirement(_, decided, target, policy, _) {
    decided == name and target == new_generation and policy == spare_routes
  }

  // The order is in what's saved, and the write-offs, releases and halts that were read are kept.
  claim if succeeds and result is some(retired) {
    last store.save(written) returned _
      and written.retirements.any(order => order.gateway == name and order.generation == retired)
  }

  claim before store.save(written) {
    last store.load returned loaded
      and identical(written.write_offs, loaded.write_offs)
      and identical(written.releases, loaded.releases)
      and every halted, reason in loaded.halts { written.halts.get(halted) == reason }
  }

  claim if succeeds { io.save returned _ }
  claim if succeeds {
    last generations.order_retirement returned ordered and ordered == result
  }

  store.update((edit saved) => {
    braking.catch_up(edit saved, Board.trials())
    var fleet = Fleet { ..Board.fleet(), records: saved }
    generation =
      generations.order_retirement(edit fleet, name, new_generation, spare_routes, Clock.now())
    saved = fleet.records
    generation
  })
}
