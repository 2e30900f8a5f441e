// Packets, their flows, and the hashes that choose a sender's group and a flow's bucket in it.

import siphash

// An address is whatever number the simulation gives a node, such as its IPv4 address.
pub data Flow { source: u64, destination: u64, source_port: u16, destination_port: u16 }

// The queue holds no payloads. It hands `id` back unread, so that the host can find its own.
pub data Packet { flow: Flow, size: Size, id: Int }

// A filler for a buffer that hasn't been written yet.
pub fn Packet.blank() -> Packet {
  flow = Flow { source: 0, destination: 0, source_port: 0, destination_port: 0 }
  Packet { flow, size: 0, id: 0 }
}

pub type Secret = [u8; 16]

pub const max_bucket_count = 1 << 20

pub type BucketCount = Int where 1 <= it <= max_bucket_count

// The most that a limit, a quantum or a packet's size may be. A bucket can hold a whole limit and
// an arriving packet, and those have to stay within `max_backlog` in longest.stet.
pub const max_bytes = 1 << 40

// A quantum or a packet's size, from 1 to 2^40.
pub type ByteCount = Int where 1 <= it <= max_bytes

// A flow's position among the `width` buckets of its group. As a method, this would reach hosts.
pub fn flow_seat(flow: Flow, secret: Secret, width: BucketCount) -> Size {
  claim result < width
  claim never panics
  claim terminates

  var rest = [u8(0); 12]
  rest.store_le64(0, flow.destination)
  rest.store_le16(8, flow.source_port)
  rest.store_le16(10, flow.destination_port)
  scaled(siphash.siphash13(secret, flow.source, rest), width)
}

pub fn sender_group(source: u64, secret: Secret, group_count: BucketCount) -> Size {
  claim result < group_count
  claim never panics
  claim terminates

  // A second call of siphash13 would stop the compiler from fitting it to a flow's fixed size.
  scaled(siphash.siphash(secret, source.le_bytes()), group_count)
}

// Scales a hash's top 40 bits to a count, which is cheaper than a remainder.
fn scaled(hash: u64, count: BucketCount) -> Size { (Int(hash >> 24) * count) >> 40 }
