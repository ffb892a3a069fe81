field,name,kind,length,prefix,packing,padding,role
0,message type,digits,4,,bcd,,
1,bitmap,binary,8,,,,
2,card number,card,19,ll_bcd,bcd_f,,echo
3,processing code,digits,6,,bcd,,echo
4,amount,amount,12,,bcd,zeros,echo
7,transmission time,digits,10,,bcd,,matching
11,trace number,digits,6,,bcd,zeros,matching
28,fee,amount,8,,bcd,zeros,
32,acquirer,digits,11,ll_bcd,bcd,,matching
35,track 2,track,37,ll_bcd,bcd_f,,
38,approval code,text,6,,,spaces,
39,response code,text,2,,,,
41,terminal,text,8,,,spaces,matching
43,merchant name,text,40,,,spaces,
49,currency,digits,3,,bcd,,echo
52,PIN block,binary,8,,,,
60,branch data,text,999,lll_bcd,,,echo
61,operator note,text,999,lll_bcd,,,
102,account,digits,24,ll_bcd,bcd,,
