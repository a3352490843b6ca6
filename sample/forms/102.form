------CensusForm7MA4YWxk
Content-Disposition: form-data; name="farm_number"

MV-102
------CensusForm7MA4YWxk
Content-Disposition: form-data; name="farmer"

Ben Lindqvist
------CensusForm7MA4YWxk
Content-Disposition: form-data; name="phone"

555-0102
------CensusForm7MA4YWxk
Content-Disposition: form-data; name="farm_acres"

40
------CensusForm7MA4YWxk
Content-Disposition: form-data; name="crop_acres"

32
------CensusForm7MA4YWxk
Content-Disposition: form-data; name="irrigated_acres"

0
------CensusForm7MA4YWxk
Content-Disposition: form-data; name="crops"

wheat
------CensusForm7MA4YWxk
Content-Disposition: form-data; name="maize_acres"


------CensusForm7MA4YWxk
Content-Disposition: form-data; name="wheat_acres"

32
------CensusForm7MA4YWxk
Content-Disposition: form-data; name="bean_acres"


------CensusForm7MA4YWxk
Content-Disposition: form-data; name="other_crops"


------CensusForm7MA4YWxk
Content-Disposition: form-data; name="workers"


------CensusForm7MA4YWxk
Content-Disposition: form-data; name="pump"

Kestrel 3-inch diesel
------CensusForm7MA4YWxk
Content-Disposition: form-data; name="remarks"


------CensusForm7MA4YWxk--
