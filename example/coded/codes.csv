name,old,new,way,meaning
message type,0200,1200,,purchase
message type,0100,1100,,authorization
response code,00,000,,approved
response code,51,116,,not enough funds
response code,96,909,,system fault
response code,96,911,replies,issuer timed out
currency,504,MAD,,dirham
terminal,CASA01,T1,requests,renumbered
