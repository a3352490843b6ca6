102.form,accept,Q15,The pump is idle
103.form,change,Q7,maize,other
103.form,change,Q6,12
104.form,change,Q13,4
104.form,accept,The crops add up to more than the land under crops.,"Two harvests, on the same land"
