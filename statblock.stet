// Publishes a server's changing set of counters in one self-describing block of bytes, which a
// separate monitor can read without asking the server.

pub module

import ./src/description

pub type Kind = description.Kind
pub type Field = description.Field
