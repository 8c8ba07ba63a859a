supplier,code
Aoki Steel,20130
Doi Textiles,30125
千葉製紙,20130
Endo Foods,30120
