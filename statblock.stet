// Publishes a server's changing set of counters in one self-describing block of bytes, which a
// separate monitor can read without asking the server.

pub module

import ./src/description
import ./src/layout
import ./src/memory
import ./src/monitor
import ./src/publisher
import ./src/reader
import ./src/reading
import ./src/simulation

// What both sides call things.
pub type Kind = description.Kind
pub type Field = description.Field
pub type GroupId = layout.GroupId

// Where a publisher writes.
pub trait Memory = memory.Memory
pub type Block = memory.Block

// The server's side.
pub type Publisher<M: Memory + Owned> = publisher.Publisher<M>
pub type Group = publisher.Group
pub type Counter = publisher.Counter
pub type Gauge = publisher.Gauge
pub type FloatGauge = publisher.FloatGauge
pub type Change = publisher.Change
pub type Refusal = publisher.Refusal

// The monitor's side.
pub type Monitor = monitor.Monitor
pub type Attempts = monitor.Attempts
pub type Event = monitor.Event
pub type Reading = reading.Reading
pub type Number = reading.Number
pub type Unreadable = reader.Unreadable

// For simulating a monitor that reads while the server writes.
pub type Recording = simulation.Recording
pub type Replay = simulation.Replay
pub type Store = simulation.Store
