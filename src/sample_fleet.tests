// A small fleet, for the tests of the decisions.
import ./fleet { Fleet, Gateway, Generation, Generations, Role }

pub fn gateway(role: Role, accepted: Generations, laptops: [(Text, Generation)]) -> Gateway {
  Gateway { role, contact: :current, accepted, laptops: Frozen.of(Map.of_pairs(laptops)) }
}

// Ann has switched. Bo hasn't, and has two ways in. Cy hasn't either, and has only the wireless.
pub fn halfway() -> Fleet {
  Fleet {
    gateways: Map.of_pairs([
      ("wifi", gateway(:wireless, [1, 2], [("ann", 2), ("bo", 1), ("cy", 1)])),
      ("vpn", gateway(:remote_access, [1, 2], [("ann", 2), ("bo", 1)])),
      ("mdm", gateway(:management, [1, 2], [("ann", 2), ("bo", 1), ("cy", 1)])),
    ]),
  }
}
