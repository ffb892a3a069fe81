// Dialects and messages that several modules' tests share.
import codec
import ./dialect { Dialect }
import ./message { Message, MessageType }

pub const old_table: [u8] = embed "../example/old.csv"
pub const new_table: [u8] = embed "../example/new.csv"

pub fn old_dialect() -> Dialect { dialect.parse(old_table.utf8_lossy()) }
pub fn new_dialect() -> Dialect { dialect.parse(new_table.utf8_lossy()) }

// A card may be in its own field or in the track, and neither is echoed.
pub const old_track_rows = """
  2,card number,card,19,ll,,,
  4,amount,amount,12,,,zeros,echo
  11,trace number,digits,6,,,,matching
  35,track 2,track,37,ll,,,
  39,response code,text,2,,,,
  43,merchant name,text,40,ll,,,
  """

pub const new_track_rows = """
  2,card number,card,19,ll,,,
  4,amount,amount,16,,,zeros,
  11,trace number,digits,6,,,,
  35,track 2,track,37,ll,,,
  39,response code,text,2,,,,
  43,merchant name,text,25,ll,,,
  """

// The account is padded digits in the old table, and text in the new.
pub const old_account_rows = """
  2,card number,card,19,ll,,,echo
  4,amount,amount,12,,,zeros,echo
  11,trace number,digits,6,,,,matching
  38,approval code,text,6,,,spaces,
  39,response code,text,2,,,,
  43,merchant name,text,40,ll,,,
  49,currency,digits,3,,,,echo
  64,MAC,binary,8,,,,
  102,account,digits,10,,,spaces,
  """

pub const new_account_rows = """
  2,card number,card,19,ll,,,
  4,amount,amount,16,,,zeros,
  11,trace number,digits,6,,,,
  38,approval code,text,6,,,spaces,
  39,response code,text,2,,,,
  43,merchant name,text,25,ll,,,
  44,risk score,digits,3,,,zeros,
  49,currency,digits,3,,,,
  64,MAC,binary,8,,,,
  103,account,text,10,,,,
  """

// A table with a plain message type and bitmap, and these rows.
pub fn table_with(rows: Str) -> Text {
  header = "field,name,kind,length,prefix,packing,padding,role"
  "{header}\n0,type,digits,4,,,,\n1,bitmap,binary,8,,,,\n{rows}"
}

// A code table of these rows. `table_with` calls the message type "type".
pub fn codes_with(rows: Str) -> Text { "name,old,new,way\n{rows}" }

pub fn dialect_with(rows: Str) -> Dialect { dialect.parse(table_with(rows)) }

pub fn message_of(message_type: MessageType, fields: [(Int, Str)]) -> Message {
  Message { message_type, fields: Map.of(fields, ((number, text)) => (number, copy text.bytes)) }
}

pub fn from_hex(text: Str) -> List<u8> {
  codec.from_hex(text.replace(" ", "")) else panic("a sample isn't hex")
}
