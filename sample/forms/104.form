------CensusForm7MA4YWxk
Content-Disposition: form-data; name="farm_number"

MV-104
------CensusForm7MA4YWxk
Content-Disposition: form-data; name="farmer"

Dev Raman
------CensusForm7MA4YWxk
Content-Disposition: form-data; name="phone"

555-0104
------CensusForm7MA4YWxk
Content-Disposition: form-data; name="farm_acres"

120
------CensusForm7MA4YWxk
Content-Disposition: form-data; name="crop_acres"

80
------CensusForm7MA4YWxk
Content-Disposition: form-data; name="irrigated_acres"

25.5
------CensusForm7MA4YWxk
Content-Disposition: form-data; name="crops"

maize
------CensusForm7MA4YWxk
Content-Disposition: form-data; name="crops"

wheat
------CensusForm7MA4YWxk
Content-Disposition: form-data; name="maize_acres"

70
------CensusForm7MA4YWxk
Content-Disposition: form-data; name="wheat_acres"

45
------CensusForm7MA4YWxk
Content-Disposition: form-data; name="bean_acres"


------CensusForm7MA4YWxk
Content-Disposition: form-data; name="other_crops"


------CensusForm7MA4YWxk
Content-Disposition: form-data; name="hired"

yes
------CensusForm7MA4YWxk
Content-Disposition: form-data; name="workers"

a few
------CensusForm7MA4YWxk
Content-Disposition: form-data; name="water_source"

well
------CensusForm7MA4YWxk
Content-Disposition: form-data; name="pump"

Electric
------CensusForm7MA4YWxk
Content-Disposition: form-data; name="remarks"


------CensusForm7MA4YWxk--
