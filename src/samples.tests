// Dialects and messages that several modules' tests share.
import codec
import ./dialect { Dialect }
import ./message { Message, MessageType }

pub const old_table: [u8] = embed "../example/old.csv"
pub const new_table: [u8] = embed "../example/new.csv"

pub fn old_dialect() -> Dialect { dialect.parse(old_table.utf8_lossy()) }
pub fn new_dialect() -> Dialect { dialect.parse(new_table.utf8_lossy()) }

// A table with a plain message type and bitmap, and these rows.
pub fn table_with(rows: Str) -> Text {
  header = "field,name,kind,length,prefix,packing,padding,role"
  "{header}\n0,type,digits,4,,,,\n1,bitmap,binary,8,,,,\n{rows}"
}

// A code table of these rows. `table_with` calls the message type "type".
pub fn codes_with(rows: Str) -> Text { "name,old,new,way\n{rows}" }

pub fn dialect_with(rows: Str) -> Dialect { dialect.parse(table_with(rows)) }

pub fn message_of(message_type: MessageType, fields: [(Int, Str)]) -> Message {
  Message { message_type, fields: Map.of(fields, ((number, text)) => (number, copy text.bytes)) }
}

pub fn from_hex(text: Str) -> List<u8> {
  codec.from_hex(text.replace(" ", "")) else panic("a sample isn't hex")
}
