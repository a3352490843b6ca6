------CensusForm7MA4YWxk
Content-Disposition: form-data; name="farm_number"

MV-106
------CensusForm7MA4YWxk
Content-Disposition: form-data; name="farmer"

Farid Aziz
------CensusForm7MA4YWxk
Content-Disposition: form-data; name="phone"

555-0106
------CensusForm7MA4YWxk
Content-Disposition: form-data; name="farm_acres"

64
------CensusForm7MA4YWxk
Content-Disposition: form-data; name="crop_acres"
