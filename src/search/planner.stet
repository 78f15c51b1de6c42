// Searches for a small board that has every connection.
import random
import ../circuit { Circuit }
import ../layout { Layout, inspect }
import ./netlist { Netlist }
import ./placing { Builder }

// The same circuit and seed always give the same layout.
pub fn plan(circuit: Circuit, seed: Int) -> Layout {
  claim result.circuit == circuit

  netlist = Netlist(circuit)
  var builder = Builder(random.new(seed))
  var draft = builder.first_draft(netlist)
  _ = draft.prune(netlist)
  inspect(circuit, draft.to_board(netlist)) else panic("a grid only admits what can be built")
}
