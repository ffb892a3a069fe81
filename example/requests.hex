# A purchase of 125.00 dirhams, with branch data that only the old system knows.
0200 F2200000008080100000000004000000 164000001234567899 000000 000000012500 0107093000 000001 4341534130312020 0504 00054147303432 0800780001
# The merchant's name is longer than the new field.
0200 7220000000A08000 164000009876543219 000000 000000008000 0107093000 000002 4341534130312020 434F4F50455241544956452044455320504F54494552532044452053414649202020202020202020 0504
# The first of two purchases with the same time, trace number and terminal.
0200 7220000000808000 165100001111222233 000000 000000005000 0107093000 000003 4341534130312020 0504
# The second.
0200 7220000000808000 165100004444555566 000000 000000009900 0107093000 000003 4341534130312020 0504
# An authorization for 900.00, with an operator's note.
0100 7220000000808008 164000005555666677 000000 000000090000 0107093000 000004 4341534130312020 0504 000943414C4C204241434B
