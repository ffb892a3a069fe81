field,name,kind,length,prefix,packing,padding,role
0,message type,digits,4,,,,
1,bitmap,binary,8,,hex,,
2,card number,card,19,ll,,,
3,processing code,digits,6,,,,
4,amount,amount,16,,,zeros,
7,transmission time,digits,10,,,,
11,trace number,digits,12,,,zeros,
32,acquirer,digits,11,ll,,,
35,track 2,track,37,ll,,,
38,approval code,text,6,,,spaces,
39,response code,digits,3,,,,
41,terminal,text,16,,,spaces,
43,merchant name,text,25,ll,,,
44,risk score,digits,3,,,zeros,
49,currency,text,3,,,,
52,PIN block,binary,8,,hex,,
103,account,digits,28,ll,,,
