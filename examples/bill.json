{"month":"2026-11","currency":"USD","lines":[{"class":"standard","charge":"storage","quantity":"466837175271424","unit":"byte_hours","price":"0.023","per":"783831531520","amount":"13.70"},{"class":"standard","charge":"old_versions","quantity":"197300060160000","unit":"byte_hours","price":"0.023","per":"783831531520","amount":"5.79"},{"class":"standard","charge":"writes","quantity":"1","unit":"requests","price":"0.005","per":"1000","amount":"0.00"},{"class":"standard","charge":"deletes","quantity":"1","unit":"requests","price":"0","per":"1000","amount":"0.00"},{"class":"infrequent","charge":"storage","quantity":"1546189701120","unit":"byte_hours","price":"0.0125","per":"783831531520","amount":"0.02"},{"class":"infrequent","charge":"padding","quantity":"92897280","unit":"byte_hours","price":"0.0125","per":"783831531520","amount":"0.00"},{"class":"infrequent","charge":"reads","quantity":"400","unit":"requests","price":"0.001","per":"1000","amount":"0.00"},{"class":"infrequent","charge":"retrieval","quantity":"858993459200","unit":"bytes","price":"0.01","per":"1073741824","amount":"8.00"},{"class":"archive","charge":"storage","quantity":"3430476278661120","unit":"byte_hours","price":"0.004","per":"783831531520","amount":"17.51"},{"class":"archive","charge":"early_removal","quantity":"2111062325329920","unit":"byte_hours","price":"0.004","per":"783831531520","amount":"10.77"},{"class":"archive","charge":"moves_in","quantity":"1","unit":"requests","price":"0.02","per":"1000","amount":"0.00"},{"class":"archive","charge":"deletes","quantity":"1","unit":"requests","price":"0","per":"1000","amount":"0.00"},{"charge":"transfer","from_gb":0,"up_to_gb":100,"quantity":"107374182400","unit":"bytes","price":"0","per":"1073741824","amount":"0.00"},{"charge":"transfer","from_gb":100,"up_to_gb":10240,"quantity":"751619276800","unit":"bytes","price":"0.09","per":"1073741824","amount":"63.00"}],"total":"118.79","costlier":[{"key":"video/launch.mp4","used_classes":["infrequent"],"cost":"8.025057534247","better_class":"standard","better_cost":"0.045529863014","extra":"7.979527671233","cost_to_date":"8.100273013699","better_cost_to_date":"0.183912945205","causes":["reads","retrieval"]},{"key":"logs/october.tar","used_classes":["archive"],"cost":"12.894003561644","better_class":"standard","better_cost":"8.517435616438","extra":"4.376567945205","cost_to_date":"12.926271575342","better_cost_to_date":"8.549703630137","causes":["early_removal","moves_in"]},{"key":"icons/logo.svg","used_classes":["infrequent"],"cost":"0.000001504976","better_class":"standard","better_cost":"0.000000043268","extra":"0.000001461708","cost_to_date":"0.000023673861","better_cost_to_date":"0.000005393123","causes":["padding"]}]}
