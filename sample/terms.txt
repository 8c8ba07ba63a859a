terms Twentieth
  close on day 20, pay 1 month later at month end
  on a bank holiday, pay earlier
  above 1,000,000 yen, hold back 40% for 2 months
  old code 20130
  supplier Aoki Steel
  supplier 千葉製紙

terms Month end
  close at month end, pay 1 month later on day 25
  on a bank holiday, pay later
  old code 30125
  supplier Doi Textiles

# The old digits had room for only one of these closings.
terms Twice a month
  close on day 15, pay 1 month later on day 5
  close at month end, pay 1 month later on day 20
  on a bank holiday, pay earlier
  old code 30120
  supplier Endo Foods
