field,test,value,when
structure_number,unique,state_code;record_type,
latitude_minutes,at_most,59,
longest_span_m,at_most,structure_length_m,record_type=1
