------CensusForm7MA4YWxk
Content-Disposition: form-data; name="farm_number"

MV-103
------CensusForm7MA4YWxk
Content-Disposition: form-data; name="farmer"

Carmen Peña
------CensusForm7MA4YWxk
Content-Disposition: form-data; name="phone"

555-0103
------CensusForm7MA4YWxk
Content-Disposition: form-data; name="farm_acres"

85
------CensusForm7MA4YWxk
Content-Disposition: form-data; name="crop_acres"

60
------CensusForm7MA4YWxk
Content-Disposition: form-data; name="irrigated_acres"


------CensusForm7MA4YWxk
Content-Disposition: form-data; name="crops"

maize
------CensusForm7MA4YWxk
Content-Disposition: form-data; name="crops"

beans
------CensusForm7MA4YWxk
Content-Disposition: form-data; name="maize_acres"

45
------CensusForm7MA4YWxk
Content-Disposition: form-data; name="wheat_acres"


------CensusForm7MA4YWxk
Content-Disposition: form-data; name="bean_acres"


------CensusForm7MA4YWxk
Content-Disposition: form-data; name="other_crops"


------CensusForm7MA4YWxk
Content-Disposition: form-data; name="hired"

no
------CensusForm7MA4YWxk
Content-Disposition: form-data; name="workers"


------CensusForm7MA4YWxk
Content-Disposition: form-data; name="pump"

Solar
------CensusForm7MA4YWxk
Content-Disposition: form-data; name="remarks"


------CensusForm7MA4YWxk--
