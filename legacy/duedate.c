/*
 * Don't mend this routine. It's kept to show what the clerks were told, and its faults are what
 * the comparison looks for.
 */
#include "duedate.h"

#define MONTH_END 30

long due_date(long code, long invoice_date)
{
    long closing_day = code / 1000;
    long months_later = code / 100 % 10;
    long pay_day = code % 100;
    long year = invoice_date / 10000;
    long month = invoice_date / 100 % 100;
    long day = invoice_date % 100;

    if (closing_day < 1 || closing_day > MONTH_END || pay_day < 1 || pay_day > MONTH_END)
        return -1;

    if (day > closing_day)
        month++;
    month += months_later;
    if (month > 12) {
        month -= 12;
        year++;
    }

    return year * 10000 + month * 100 + pay_day;
}
