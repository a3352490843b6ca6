Marlow Valley Crop Census 2027
7 files: 5 checked, 2 set aside.
5 farms: 3 to call.

SET ASIDE, AND NOT CHECKED
  106.form: damaged: it's cut short
  107.form: damaged: its boundaries and its parts don't match

========================================================================
Farm MV-102: 1 point to settle
Form: 102.form
Farmer's name: Ben Lindqvist
Telephone: 555-0102

[ ] CONFLICT: an earlier answer rules this one out.
      Q15 (Page 4, water) What irrigation pump did you use?
        Answered: "Kestrel 3-inch diesel"
    Ruled out by:
      Q6 (Page 1, the farm) How many acres were irrigated?
        Answered: "0"

========================================================================
Farm MV-103: 2 points to settle
Form: 103.form
Farmer's name: Carmen Peña
Telephone: 555-0103

[ ] MISSING: a required question was left blank.
      Q6 (Page 1, the farm) How many acres were irrigated?
        Expected: a number from 0 to 100,000
    Asked of every farm.

[ ] MISSING: a required question was left blank.
      Q10 (Page 2, crops) How many acres of beans?
        Expected: a number from 0 to 100,000
    Asked because of:
      Q5 (Page 1, the farm) How many acres were under crops?
        Answered: "60"
      Q7 (Page 2, crops) Which crops did you grow?
        Answered: "maize, beans"

Not checked, since a blank or unclear answer leaves the route unknown: Q14, Q15

========================================================================
Farm MV-104: 2 points to settle
Form: 104.form
Farmer's name: Dev Raman
Telephone: 555-0104

[ ] UNCLEAR: the answer can't be read as a number.
      Q13 (Page 3, labour) How many, at the busiest time?
        Answered: "a few"
        Expected: a whole number from 1 to 5,000
    Asked because of:
      Q4 (Page 1, the farm) How many acres is the whole farm?
        Answered: "120"
      Q6 (Page 1, the farm) How many acres were irrigated?
        Answered: "25.5"
      Q12 (Page 3, labour) Did you hire any workers?
        Answered: "yes"

[ ] CONFLICT: The crops add up to more than the land under crops.
      Q5 (Page 1, the farm) How many acres were under crops?
        Answered: "80"
      Q7 (Page 2, crops) Which crops did you grow?
        Answered: "maize, wheat"
      Q8 (Page 2, crops) How many acres of maize?
        Answered: "70"
      Q9 (Page 2, crops) How many acres of wheat?
        Answered: "45"

========================================================================
Farm MV-101: no call needed
Form: 101.form
Farmer's name: Ada Okafor
Telephone: 555-0101

========================================================================
Farm MV-105: no call needed
Form: 105.form
Farmer's name: Edith Marsh
Telephone: (blank)
