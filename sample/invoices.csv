supplier,invoice,date,yen
Aoki Steel,A-101,2027-01-08,"820,000"
Aoki Steel,A-102,2027-01-20,"430,001"
Aoki Steel,A-103,2027-02-01,"96,800"
千葉製紙,C-7,2027-03-15,"54,000"
Doi Textiles,D-31,2027-03-31,"275,000"
Doi Textiles,D-32,2027-04-12,"118,000"
Doi Textiles,D-33,2027-04-19,"-8,000"
Doi Textiles,D-34,2027-06-10,"64,000"
Endo Foods,E-5,2027-04-09,"33,000"
