item,heading,start,end,decimals,kind
1,state_code,1,3,,text
8,structure_number,4,18,,text
5A,record_type,19,19,,text
5B,route_prefix,20,20,,text
5C,service_level,21,21,,text
5D,route_number,22,26,,text
5E,route_direction,27,27,,text
2,highway_district,28,29,,text
3,county_code,30,32,,text
4,place_code,33,37,,text
6A,features_intersected,38,61,,text
6B,critical_facility,62,62,,text
7,facility_carried,63,80,,text
9,location,81,105,,text
10,route_vertical_clearance_m,106,109,2,number
11,kilometerpoint,110,116,3,number
12,base_highway_network,117,117,,text
13A,lrs_route,118,127,,text
13B,lrs_subroute,128,129,,text
16,latitude_degrees,130,131,0,number
16,latitude_minutes,132,133,0,number
16,latitude_seconds,134,137,2,number
17,longitude_degrees,138,140,0,number
17,longitude_minutes,141,142,0,number
17,longitude_seconds,143,146,2,number
19,detour_length_km,147,149,0,number
20,toll,150,150,,text
21,maintenance_responsibility,151,152,,text
22,owner,153,154,,text
26,functional_class,155,156,,text
27,year_built,157,160,,text
28A,lanes_on,161,162,0,number
28B,lanes_under,163,164,0,number
29,daily_traffic,165,170,0,number
30,daily_traffic_year,171,174,,text
31,design_load,175,175,,text
32,approach_width_m,176,179,1,number
33,median,180,180,,text
34,skew_degrees,181,182,0,number
35,flared,183,183,,text
36A,bridge_railings,184,184,,text
36B,transitions,185,185,,text
36C,approach_guardrail,186,186,,text
36D,approach_guardrail_ends,187,187,,text
37,historical_significance,188,188,,text
38,navigation_control,189,189,,text
39,navigation_vertical_clearance_m,190,193,1,number
40,navigation_horizontal_clearance_m,194,198,1,number
41,open_posted_closed,199,199,,text
42A,service_on,200,200,,text
42B,service_under,201,201,,text
43A,main_material,202,202,,text
43B,main_structure_type,203,204,,text
44A,approach_material,205,205,,text
44B,approach_structure_type,206,207,,text
45,main_spans,208,210,0,number
46,approach_spans,211,214,0,number
47,route_horizontal_clearance_m,215,217,1,number
48,longest_span_m,218,222,1,number
49,structure_length_m,223,228,1,number
50A,left_curb_width_m,229,231,1,number
50B,right_curb_width_m,232,234,1,number
51,roadway_width_m,235,238,1,number
52,deck_width_m,239,242,1,number
53,clearance_over_roadway_m,243,246,2,number
54A,vertical_underclearance_feature,247,247,,text
54B,vertical_underclearance_m,248,251,2,number
55A,lateral_underclearance_feature,252,252,,text
55B,right_underclearance_m,253,255,1,number
56,left_underclearance_m,256,258,1,number
58,deck_rating,259,259,,text
59,superstructure_rating,260,260,,text
60,substructure_rating,261,261,,text
61,channel_rating,262,262,,text
62,culvert_rating,263,263,,text
63,operating_rating_method,264,264,,text
64,operating_rating_tonnes,265,267,1,number
65,inventory_rating_method,268,268,,text
66,inventory_rating_tonnes,269,271,1,number
67,structural_appraisal,272,272,,text
68,deck_geometry_appraisal,273,273,,text
69,underclearance_appraisal,274,274,,text
70,bridge_posting,275,275,,text
71,waterway_appraisal,276,276,,text
72,approach_alignment_appraisal,277,277,,text
75A,work_proposed,278,279,,text
75B,work_done_by,280,280,,text
76,improvement_length_m,281,286,1,number
90,inspection_mmyy,287,290,,text
91,inspection_interval_months,291,292,0,number
92A,fracture_inspection,293,295,,text
92B,underwater_inspection,296,298,,text
92C,special_inspection,299,301,,text
93A,fracture_inspection_mmyy,302,305,,text
93B,underwater_inspection_mmyy,306,309,,text
93C,special_inspection_mmyy,310,313,,text
94,bridge_cost_thousands,314,319,0,number
95,roadway_cost_thousands,320,325,0,number
96,total_cost_thousands,326,331,0,number
97,cost_estimate_year,332,335,,text
98A,border_state_code,336,338,,text
98B,border_state_percent,339,340,0,number
99,border_structure_number,341,355,,text
100,strahnet,356,356,,text
101,parallel_structure,357,357,,text
102,traffic_direction,358,358,,text
103,temporary_structure,359,359,,text
104,national_highway_system,360,360,,text
105,federal_lands_highway,361,361,,text
106,year_reconstructed,362,365,,text
107,deck_type,366,366,,text
108A,wearing_surface,367,367,,text
108B,membrane,368,368,,text
108C,deck_protection,369,369,,text
109,truck_percent,370,371,0,number
110,national_truck_network,372,372,,text
111,pier_protection,373,373,,text
112,nbis_length,374,374,,text
113,scour_critical,375,375,,text
114,future_daily_traffic,376,381,0,number
115,future_daily_traffic_year,382,385,,text
116,lift_bridge_clearance_m,386,389,1,number
,sufficiency_rating,429,432,1,number
