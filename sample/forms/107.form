------CensusForm7MA4YWxk
Content-Disposition: form-data; name="farm_number"

MV-107
------CensusForm7MA4YWxk
Content-Disposition: form-data; name="farmer"

Greta Holm
------CensusForm7MA4YWxk
Content-Disposition: form-data; name="phone"


------CensusForm7MA4YWxk
Content-Disposition: form-data; name="farm_acres"

30
------CensusForm7MA4YWxk
Content-Disposition: form-data; name="crop_acres"


------CensusForm7MA4YWxk
Content-Disposition: form-data; name="irrigated_acres"


------CensusForm7MA4YWxk
Content-Disposition: form-data; name="maize_acres"


------CensusForm7MA4YWxk
Content-Disposition: form-data; name="wheat_acres"


------CensusForm7MA4YWxk
Content-Disposition: form-data; name="bean_acres"


------CensusForm7MA4YWxk
Content-Disposition: form-data; name="other_crops"


------CensusForm7MA4YWxk
Content-Disposition: form-data; name="workers"


------CensusForm7MA4YWxk
Content-Disposition: form-data; name="pump"


------CensusForm7MA4YWxk
Content-Disposition: form-data; name="remarks"


------CensusForm7MA4YWxk--
------CensusForm7MA4YWxk
Content-Disposition: form-data; name="farm_number"

MV-107
------CensusForm7MA4YWxk
Content-Disposition: form-data; name="farmer"

Greta Holm
------CensusForm7MA4YWxk
Content-Disposition: form-data; name="phone"


------CensusForm7MA4YWxk
Content-Disposition: form-data; name="farm_acres"

30
------CensusForm7MA4YWxk
Content-Disposition: form-data; name="crop_acres"


------CensusForm7MA4YWxk
Content-Disposition: form-data; name="irrigated_acres"


------CensusForm7MA4YWxk
Content-Disposition: form-data; name="maize_acres"


------CensusForm7MA4YWxk
Content-Disposition: form-data; name="wheat_acres"


------CensusForm7MA4YWxk
Content-Disposition: form-data; name="bean_acres"


------CensusForm7MA4YWxk
Content-Disposition: form-data; name="other_crops"


------CensusForm7MA4YWxk
Content-Disposition: form-data; name="workers"


------CensusForm7MA4YWxk
Content-Disposition: form-data; name="pump"


------CensusForm7MA4YWxk
Content-Disposition: form-data; name="remarks"


------CensusForm7MA4YWxk--
