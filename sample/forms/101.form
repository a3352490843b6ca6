POST /census HTTP/1.1
Content-Type: multipart/form-data; boundary=----CensusForm7MA4YWxk
Content-Length: 1441

------CensusForm7MA4YWxk
Content-Disposition: form-data; name="farm_number"

MV-101
------CensusForm7MA4YWxk
Content-Disposition: form-data; name="farmer"

Ada Okafor
------CensusForm7MA4YWxk
Content-Disposition: form-data; name="phone"

555-0101
------CensusForm7MA4YWxk
Content-Disposition: form-data; name="farm_acres"

1,200
------CensusForm7MA4YWxk
Content-Disposition: form-data; name="crop_acres"

900
------CensusForm7MA4YWxk
Content-Disposition: form-data; name="irrigated_acres"

300
------CensusForm7MA4YWxk
Content-Disposition: form-data; name="crops"

maize
------CensusForm7MA4YWxk
Content-Disposition: form-data; name="crops"

wheat
------CensusForm7MA4YWxk
Content-Disposition: form-data; name="maize_acres"

600
------CensusForm7MA4YWxk
Content-Disposition: form-data; name="wheat_acres"

300
------CensusForm7MA4YWxk
Content-Disposition: form-data; name="bean_acres"


------CensusForm7MA4YWxk
Content-Disposition: form-data; name="other_crops"


------CensusForm7MA4YWxk
Content-Disposition: form-data; name="hired"

yes
------CensusForm7MA4YWxk
Content-Disposition: form-data; name="workers"

14
------CensusForm7MA4YWxk
Content-Disposition: form-data; name="water_source"

canal
------CensusForm7MA4YWxk
Content-Disposition: form-data; name="pump"


------CensusForm7MA4YWxk
Content-Disposition: form-data; name="remarks"


------CensusForm7MA4YWxk--
