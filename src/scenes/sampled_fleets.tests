// Generated laptops at the three usual gateways, in a rotation that takes two steps.
import server/scenarios { Peers, run_command }
import ./helpers/company { Company }
import ./helpers/operator { write_off_laptop }
import ./helpers/reading { listed_keepers }
import ./helpers/setup { with_company }

with scenarios
with Peers = Company {}

table Links | gateways: List<Text> {
  office    | ["wifi", "mdm"]
  remote    | ["vpn", "mdm"]
  both      | ["wifi", "vpn", "mdm"]
}

type OrderCount = Int where 0 <= it <= 12
data Sample { links: Links, is_behind: Bool, orders: OrderCount, is_written_off: Bool }
type Samples = List<Sample> where it.size <= 5

test "the report matches what the company really has" (samples: Samples, cuts: Bool) {
  set_time_limit(300s)
  Peers.accept_everywhere([1, 2])
  for index, sample in samples {
    Peers.enroll(
      "l{index}",
      sample.orders > 0,
      sample.links.gateways,
      if sample.is_behind { 1 } else { 2 },
    )
    Peers.laptops["l{index}"].orders_left = sample.orders
  }

  with_company(3, () => {
    for index, sample in samples {
      if sample.is_written_off { write_off_laptop("l{index}") }
    }

    result =
      run_command(if cuts { "run --deadline 1m --cut-spare-routes" } else { "run --deadline 1m" })
    expect (result.exit_code == 0) == Peers.accepted.all((_, accepted) => accepted == [3])
    for gateway, other in Map.of_pairs([("wifi", "vpn"), ("vpn", "wifi"), ("mdm", "none")]) {
      for generation in 1..=2 {
        may_cut = cuts and Peers.has_moved_on(gateway, generation)
        keepers = Peers.laptops.keys().filter(name => {
          Peers.can_use(name, gateway)
            and Peers.laptops[name].connected[gateway] == generation
            and not Peers.written_off.has(name)
            and not (may_cut and Peers.can_use(name, other) and Peers.can_use(name, "mdm"))
        })

        expect listed_keepers(result.stdout, gateway, generation) == keepers

        // Nothing that could have been retired is still accepted.
        if Peers.accepted[gateway] is [older, _] and older == generation {
          expect not keepers.is_empty()
        }
      }
    }
  })
}
