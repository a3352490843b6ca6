------CensusForm7MA4YWxk
Content-Disposition: form-data; name="farm_number"

MV-105
------CensusForm7MA4YWxk
Content-Disposition: form-data; name="farmer"

Edith Marsh
------CensusForm7MA4YWxk
Content-Disposition: form-data; name="phone"


------CensusForm7MA4YWxk
Content-Disposition: form-data; name="farm_acres"

12
------CensusForm7MA4YWxk
Content-Disposition: form-data; name="crop_acres"

9.5
------CensusForm7MA4YWxk
Content-Disposition: form-data; name="irrigated_acres"

0
------CensusForm7MA4YWxk
Content-Disposition: form-data; name="crops"

beans
------CensusForm7MA4YWxk
Content-Disposition: form-data; name="maize_acres"

0
------CensusForm7MA4YWxk
Content-Disposition: form-data; name="wheat_acres"


------CensusForm7MA4YWxk
Content-Disposition: form-data; name="bean_acres"

9.5
------CensusForm7MA4YWxk
Content-Disposition: form-data; name="other_crops"


------CensusForm7MA4YWxk
Content-Disposition: form-data; name="hired"

yes
------CensusForm7MA4YWxk
Content-Disposition: form-data; name="workers"


------CensusForm7MA4YWxk
Content-Disposition: form-data; name="pump"

None
------CensusForm7MA4YWxk
Content-Disposition: form-data; name="remarks"

My nephew helps at harvest.
------CensusForm7MA4YWxk--
