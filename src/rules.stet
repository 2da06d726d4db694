// The rules of a bonding group, as the claims state them. Nothing here runs, and none of it calls
// the code that it judges.
import idmap { Id }
import unicode
import ./plant { Channel, Modem, Node, Plant }

pub spec fn has_no_repeats<T: Exact>(items: [T]) -> Bool {
  every later in 0..items.size {
    every earlier in 0..later { not identical(items[earlier], items[later]) }
  }
}

pub spec fn are_carried(plant: Plant, node: Id<Node>, channels: [Id<Channel>]) -> Bool {
  every id in channels { plant.has_channel(id) and plant.carries(node, id) }
}

pub spec fn is_within_limit(plant: Plant, modem: Id<Modem>, count: Int) -> Bool {
  plant.has_modem(modem) and count <= plant.modem(modem).max_channels
}

// No channel's upper edge is more than a capture window above any channel's lower edge.
pub spec fn are_captured(plant: Plant, modem: Id<Modem>, channels: [Id<Channel>]) -> Bool {
  every low in channels {
    every high in channels {
      plant.has_modem(modem)
        and plant.has_channel(low)
        and plant.has_channel(high)
        and plant.channel(high).upper_edge() - plant.channel(low).lower_edge()
          <= plant.modem(modem).window_khz
    }
  }
}

// The node has a channel of each of these labels.
pub spec fn has_every_label(plant: Plant, node: Id<Node>, channels: [Id<Channel>]) -> Bool {
  every id in channels {
    plant.has_channel(id) and plant.find_channel(node, plant.channel(id).label) is not none
  }
}

// The `copies` are the node's own channels, with the labels of the `originals` and no others.
pub spec fn are_counterparts(
  plant: Plant,
  node: Id<Node>,
  originals: [Id<Channel>],
  copies: [Id<Channel>],
) -> Bool {
  copies.size == originals.size
    and are_carried(plant, node, copies)
    and every at in 0..originals.size {
      plant.has_channel(originals[at])
        and plant.channel(copies[at]).label == plant.channel(originals[at]).label
    }
}

pub spec fn is_same_name(a: Str, b: Str) -> Bool { unicode.name_key(a) == unicode.name_key(b) }
