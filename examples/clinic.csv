id,name,team,parent,start,end,planned_start,planned_end,progress
1,Site works,Building,,,,,,
2,Survey,,1,2027-01-25,2027-03-12,2027-01-25,2027-03-05,100
3,Fence the site,,1,2027-02-08,2027-02-16,2027-02-08,2027-02-19,100
4,Demolish the old depot,,1,2027-02-22,2027-03-12,2027-02-22,2027-03-05,100
5,Divert the gas main,,1,2027-03-01,2027-03-05,2027-03-01,2027-03-05,100
6,Level the ground,,1,2027-03-22,2027-04-30,2027-03-22,2027-04-30,100
7,Drainage,,1,2027-03-29,2027-04-02,,,100
8,Access road,,1,2027-04-12,2027-04-16,2027-04-12,2027-04-16,100
9,Structure,Building,,,,,,
10,Piling,,9,2027-04-19,2027-05-04,2027-04-12,2027-04-30,90
11,Ground slab,,9,2027-05-03,2027-06-11,2027-04-26,2027-06-04,100
12,Steel frame,,9,2027-05-24,2027-06-14,2027-05-17,2027-06-04,90
13,Upper floors,,9,2027-05-31,2027-06-18,2027-05-24,2027-06-11,75
14,Stair cores,,9,2027-06-14,2027-06-18,2027-06-07,2027-06-11,
15,Roof deck,,9,2027-06-21,2027-07-23,2027-06-14,2027-07-16,
16,Structural sign-off,,9,2027-07-12,2027-07-23,2027-07-05,2027-07-16,
17,Envelope,Building,,,,,,
18,Cladding,,17,2027-06-14,2027-06-18,2027-06-14,2027-06-18,
19,Roofing,,17,2027-07-05,2027-08-06,2027-07-05,2027-08-06,
20,Windows,,17,2027-07-19,2027-08-06,2027-07-19,2027-08-06,
21,Main entrance,,17,2027-08-02,2027-08-06,2027-08-02,2027-08-06,
22,Solar panels,,17,2027-08-09,2027-08-20,2027-08-09,2027-08-20,
23,Weather test,,17,2027-08-16,2027-08-20,2027-08-16,2027-08-20,
24,Interior,Building,,,,,,
25,Partitions,,24,2027-09-13,2027-10-08,2027-08-30,2027-09-17,
26,Ceilings,,24,2027-09-27,2027-11-01,2027-09-13,2027-10-15,
27,Lead lining for X-ray rooms,,24,2027-10-18,2027-11-05,2027-10-04,2027-10-22,
28,Flooring,,24,2027-11-01,2027-11-05,2027-10-18,2027-10-22,
29,Painting,,24,2027-11-22,2027-12-03,2027-11-08,2027-11-19,
30,Doors and ironmongery,,24,2027-12-06,2028-01-14,,,
31,Signage,,24,2027-12-20,2028-01-10,2027-12-06,2027-12-24,
32,Snagging,,24,2027-12-27,2028-01-14,,,
33,Planning permit,Building,,2027-01-18,2027-02-19,2027-01-18,2027-02-12,100
34,Neighbors' meeting,Building,,2027-04-12,2027-05-07,2027-04-12,2027-05-07,100
35,Landscaping,Building,,2027-07-26,2027-08-06,2027-07-12,2027-07-23,
36,Car park,Building,,2027-10-11,2027-11-05,2027-10-11,2027-11-05,
37,Handover,Building,,2028-01-03,2028-01-07,2028-01-03,2028-01-07,
38,Services design,Engineering,,,,,,
39,Load study,,38,2027-01-18,2027-02-08,2027-01-18,2027-02-05,100
40,Ventilation design,,38,2027-02-08,2027-02-23,2027-02-08,2027-02-26,100
41,Electrical design,,38,2027-02-15,2027-02-26,2027-02-15,2027-02-26,100
42,Medical gas design,,38,2027-02-22,2027-03-12,2027-02-22,2027-03-12,80
43,Clash review,,38,2027-03-08,2027-03-12,2027-03-08,2027-03-12,100
44,Issue drawings,,38,2027-03-29,2027-05-07,2027-03-29,2027-05-07,100
45,Power,Engineering,,,,,,
46,Substation,,45,2027-04-05,2027-04-16,2027-04-05,2027-04-16,100
47,Switchgear,,45,2027-04-26,2027-05-18,2027-04-26,2027-05-21,100
48,Cable trays,,45,2027-05-10,2027-05-14,2027-05-10,2027-05-14,100
49,Standby generator,,45,2027-05-31,2027-06-25,2027-05-31,2027-06-25,0
50,Lighting,,45,2027-06-07,2027-06-25,2027-06-07,2027-06-18,40
51,Black-start test,,45,2027-06-21,2027-07-16,2027-06-21,2027-07-16,
52,Air and water,Engineering,,,,,,
53,Air handlers,,52,2027-07-05,2027-07-30,2027-06-28,2027-07-23,
54,Ductwork,,52,2027-07-19,2027-08-13,2027-07-12,2027-08-06,
55,Heat pumps,,52,2027-08-09,2027-08-23,2027-08-02,2027-08-13,
56,Pipework,,52,2027-08-16,2027-09-24,2027-08-09,2027-09-17,
57,Theatre ventilation,,52,2027-09-06,2027-10-08,2027-08-30,2027-10-01,
58,Balancing,,52,2027-09-13,2027-09-24,2027-09-06,2027-09-17,
59,Water hygiene test,,52,2027-10-04,2027-11-01,2027-09-27,2027-10-22,
60,Safety systems,Engineering,,,,,,
61,Fire alarms,,60,2027-09-13,2027-09-21,2027-09-13,2027-09-24,
62,Sprinklers,,60,2027-09-20,2027-10-08,2027-09-20,2027-10-08,
63,Nurse call,,60,2027-10-04,2027-10-22,2027-10-04,2027-10-15,
64,Access control,,60,2027-10-25,2027-11-12,2027-10-25,2027-11-12,
65,Lifts,,60,2027-11-08,2027-11-23,2027-11-08,2027-11-26,
66,Evacuation drill,,60,2027-11-22,2028-01-07,2027-11-22,2027-12-31,
67,Grid application,Engineering,,2027-01-25,2027-02-15,2027-01-25,2027-02-12,100
68,Energy certificate,Engineering,,2027-07-12,2027-07-23,2027-07-12,2027-07-23,
69,Manuals,Engineering,,2028-01-17,2028-01-28,2028-01-17,2028-01-28,
70,Architecture,IT,,,,,,
71,Requirements,,70,2027-01-04,2027-01-15,2027-01-04,2027-01-15,100
72,Network design,,70,2027-01-11,2027-02-26,2027-01-11,2027-02-19,100
73,Security review,,70,2027-01-25,2027-03-01,2027-01-25,2027-02-26,100
74,Choose suppliers,,70,2027-02-15,2027-03-19,2027-02-15,2027-03-12,100
75,Order hardware,,70,2027-02-22,2027-03-12,2027-02-22,2027-03-12,100
76,Patient records,IT,,,,,,
77,Configure modules,,76,2027-04-05,2027-04-09,2027-04-05,2027-04-09,100
78,Lab interface,,76,2027-04-26,2027-06-04,,,70
79,Pharmacy interface,,76,2027-05-10,2027-05-28,2027-05-10,2027-05-28,100
80,Imaging interface,,76,2027-05-17,2027-06-25,2027-05-17,2027-06-25,75
81,Cleanse old data,,76,2027-05-31,2027-06-11,2027-05-31,2027-06-11,100
82,Trial migration,,76,2027-06-21,2027-07-09,2027-06-21,2027-07-09,
83,Acceptance tests,,76,2027-07-12,2027-07-16,2027-07-12,2027-07-16,
84,Final migration,,76,2027-07-26,2027-08-17,2027-07-26,2027-08-20,
85,Network,IT,,,,,,
86,Fibre to the site,,85,2027-07-19,2027-08-06,2027-06-28,2027-07-16,
87,Server room,,85,2027-08-09,2027-08-27,2027-07-19,2027-07-30,
88,Cabling,,85,2027-08-16,2027-09-14,2027-07-26,2027-08-27,
89,Wi-Fi survey,,85,2027-08-30,2027-10-08,2027-08-09,2027-09-17,
90,Switches,,85,2027-09-13,2027-09-24,2027-08-23,2027-09-03,
91,Telephones,,85,2027-10-04,2027-10-15,2027-09-13,2027-09-24,
92,Failover test,,85,2027-10-18,2027-11-05,2027-09-27,2027-10-15,
93,Devices,IT,,,,,,
94,Build the desktop image,,93,2027-08-23,2027-09-14,2027-08-23,2027-09-17,
95,Workstations,,93,2027-09-06,2027-10-15,2027-09-06,2027-10-15,
96,Printers,,93,2027-09-13,2027-10-15,2027-09-13,2027-10-15,
97,Check-in kiosks,,93,2027-09-27,2027-10-15,2027-09-27,2027-10-08,
98,Bedside tablets,,93,2027-10-18,2027-11-26,2027-10-18,2027-11-26,
99,Service desk ready,,93,2027-11-08,2027-11-23,2027-11-08,2027-11-26,
100,Privacy assessment,IT,,2027-02-01,2027-02-26,2027-01-18,2027-02-12,100
101,Penetration test,IT,,2028-01-24,2028-02-18,2028-01-10,2028-01-28,
102,Main contracts,Procurement,,,,,,
103,Market sounding,,102,2027-01-04,2027-01-08,2027-01-04,2027-01-08,100
104,Tender documents,,102,2027-01-11,2027-01-15,2027-01-11,2027-01-15,100
105,Bids,,102,2027-02-01,2027-02-19,2027-02-01,2027-02-12,100
106,Evaluation,,102,2027-02-15,2027-02-23,2027-02-15,2027-02-26,100
107,Award,,102,2027-03-08,2027-03-26,2027-03-08,2027-03-26,100
108,Mobilization,,102,2027-03-22,2027-04-19,2027-03-22,2027-04-16,100
109,Imaging equipment,Procurement,,,,,,
110,Specify scanners,,109,2027-04-05,2027-04-26,2027-04-05,2027-04-23,100
111,MRI tender,,109,2027-04-19,2027-04-30,,,100
112,CT tender,,109,2027-05-03,2027-05-21,2027-05-03,2027-05-21,95
113,Factory visits,,109,2027-05-17,2027-06-11,2027-05-17,2027-06-11,100
114,Manufacture,,109,2027-05-24,2027-07-02,2027-05-24,2027-07-02,50
115,Delivery,,109,2027-06-07,2027-06-22,2027-06-07,2027-06-25,45
116,Calibration,,109,2027-06-14,2027-07-19,2027-06-14,2027-07-16,
117,Furniture,Procurement,,,,,,
118,Room data sheets,,117,2027-07-05,2027-07-20,2027-06-14,2027-07-02,
119,Samples,,117,2027-07-19,2027-08-06,2027-06-28,2027-07-16,
120,Order beds,,117,2027-08-02,2027-08-27,2027-07-12,2027-08-06,
121,Order seating,,117,2027-08-16,2027-08-27,2027-07-26,2027-08-06,
122,Deliver and place,,117,2027-08-30,2027-09-10,2027-08-09,2027-08-20,
123,Asset tags,,117,2027-09-20,2027-10-19,2027-08-30,2027-10-01,
124,Supplies,Procurement,,,,,,
125,Catering contract,,124,2027-08-30,2027-09-03,2027-08-30,2027-09-03,
126,Cleaning contract,,124,2027-09-13,2027-10-08,2027-09-13,2027-10-08,
127,Linen contract,,124,2027-09-27,2027-10-15,2027-09-27,2027-10-15,
128,Waste contract,,124,2027-10-04,2027-10-08,2027-10-04,2027-10-08,
129,First stock of medicines,,124,2027-10-25,2027-11-05,2027-10-25,2027-11-05,
130,Sterile supplies,,124,2027-11-08,2027-11-19,2027-11-08,2027-11-19,
131,Insurance,Procurement,,2027-01-18,2027-02-05,2027-01-04,2027-01-15,100
132,Mid-year audit,Procurement,,2027-07-05,2027-07-30,2027-07-05,2027-07-23,
133,Final accounts,Procurement,,2028-01-17,2028-02-11,,,
134,Care model,Clinical,,,,,,
135,Demand forecast,,134,2027-01-04,2027-01-22,2027-01-04,2027-01-22,100
136,Patient panels,,134,2027-01-18,2027-02-15,2027-01-18,2027-02-12,100
137,Outpatient pathway,,134,2027-02-01,2027-02-09,2027-02-01,2027-02-12,100
138,Day surgery pathway,,134,2027-02-15,2027-03-01,2027-02-15,2027-02-26,100
139,Urgent care pathway,,134,2027-03-01,2027-03-26,2027-03-01,2027-03-26,100
140,Board approval,,134,2027-03-08,2027-03-22,2027-03-08,2027-03-19,100
141,Policies,Clinical,,,,,,
142,Infection control,,141,2027-05-17,2027-06-18,2027-04-26,2027-05-28,85
143,Medicines handling,,141,2027-05-31,2027-06-11,2027-05-10,2027-05-21,0
144,Safeguarding,,141,2027-06-07,2027-06-11,2027-05-17,2027-05-21,100
145,Radiation rules,,141,2027-06-14,2027-07-02,2027-05-24,2027-06-11,
146,Major incident plan,,141,2027-06-28,2027-07-23,2027-06-07,2027-07-02,
147,Rehearsals,Clinical,,,,,,
148,Desktop exercise,,147,2027-07-19,2027-08-27,2027-07-19,2027-08-27,
149,Ward walk-through,,147,2027-08-09,2027-08-13,2027-08-09,2027-08-13,
150,Theatre simulation,,147,2027-08-16,2027-09-03,2027-08-16,2027-09-03,
151,Mock clinic day,,147,2027-08-23,2027-09-13,,,
152,Fix what was found,,147,2027-09-06,2027-09-24,2027-09-06,2027-09-24,
153,Readiness review,,147,2027-09-27,2027-10-15,2027-09-27,2027-10-08,
154,Apply for the license,Clinical,,2027-01-04,2027-02-01,2027-01-04,2027-01-29,100
155,Regulator's visit,Clinical,,2027-05-24,2027-06-18,2027-05-10,2027-06-04,0
156,Book the first patients,Clinical,,2027-09-20,2027-10-12,2027-09-20,2027-10-15,
157,Opening day,Clinical,,2028-01-17,2028-01-17,2028-01-17,2028-01-17,
158,Workforce plan,People,,,,,,
159,Staffing model,,158,2027-01-25,2027-02-09,2027-01-25,2027-02-12,100
160,Union consultation,,158,2027-02-08,2027-02-12,,,100
161,Job descriptions,,158,2027-02-22,2027-02-26,2027-02-22,2027-02-26,100
162,Pay review,,158,2027-03-15,2027-04-16,2027-03-15,2027-04-16,60
163,Rota design,,158,2027-04-05,2027-04-09,2027-04-05,2027-04-09,100
164,Recruitment,People,,,,,,
165,Advertise,,164,2027-05-03,2027-05-24,2027-04-12,2027-04-30,100
166,Hire ward leads,,164,2027-05-17,2027-06-04,2027-04-26,2027-05-14,100
167,Hire nurses,,164,2027-06-07,2027-06-18,2027-05-17,2027-05-28,65
168,Hire radiographers,,164,2027-06-14,2027-06-18,2027-05-24,2027-05-28,
169,Hire porters,,164,2027-07-05,2027-07-16,2027-06-14,2027-06-25,
170,Background checks,,164,2027-07-19,2027-07-30,2027-06-28,2027-07-09,
171,Training,People,,,,,,
172,Write the courses,,171,2027-08-09,2027-08-30,2027-08-09,2027-08-27,
173,Train the trainers,,171,2027-08-23,2027-09-10,2027-08-23,2027-09-10,
174,Records system training,,171,2027-08-30,2027-09-14,2027-08-30,2027-09-17,
175,Equipment training,,171,2027-09-13,2027-10-01,2027-09-13,2027-10-01,
176,Fire training,,171,2027-09-27,2027-10-15,2027-09-27,2027-10-15,
177,Induction week,,171,2027-10-11,2027-10-29,2027-10-11,2027-10-29,
178,Staff survey,People,,2027-01-18,2027-02-05,2027-01-18,2027-02-05,100
179,Open day,People,,2028-01-03,2028-01-03,2028-01-03,2028-01-03,
180,Review room layouts,Clinical,38,2027-02-15,2027-03-05,2027-02-15,2027-03-05,100
181,Radiation survey,Clinical,109,2027-06-28,2027-07-13,2027-06-28,2027-07-16,
182,Cool the server room,Engineering,85,2027-07-05,2027-07-30,2027-07-05,2027-07-23,
183,Test the records system,Clinical,76,2027-06-14,2027-07-02,2027-06-14,2027-07-02,
184,Scanner foundations,Building,109,2027-05-31,2027-06-18,2027-05-24,2027-06-11,10
185,Set up accounts,IT,171,2027-08-09,2027-08-27,2027-08-09,2027-08-27,
186,Order the generator,Procurement,45,2027-04-05,2027-04-23,2027-03-29,2027-04-16,100
187,Lift contract,Procurement,60,2027-08-30,2027-09-17,2027-08-23,2027-09-10,
188,Agency cover,Procurement,164,2027-05-24,2027-06-11,2027-05-24,2027-06-11,85
189,Staff badges,People,60,2027-11-01,2027-11-19,2027-10-25,2027-11-12,
190,Helipad study,Building,134,2027-02-15,2027-03-05,2027-02-08,2027-02-26,100
191,Theatre lights,Engineering,24,2027-11-01,2027-11-19,2027-11-01,2027-11-19,
192,Door sensors,IT,60,2027-10-11,2027-10-29,2027-10-11,2027-10-29,
193,Uniforms,People,124,2027-10-11,2027-11-05,2027-10-11,2027-10-29,
194,Order lab analyzers,Procurement,134,2027-03-15,2027-04-02,2027-03-15,2027-04-02,100
195,Pharmacy fit-out,Building,124,2027-10-04,2027-10-22,2027-10-04,2027-10-22,
196,Payroll set-up,IT,164,2027-06-28,2027-07-16,2027-06-21,2027-07-09,
197,Waiting room art,Clinical,117,2027-07-26,2027-08-13,2027-07-26,2027-08-13,
198,Commission medical gas,Engineering,147,2027-08-23,2027-09-10,2027-08-23,2027-09-10,
199,Volunteer scheme,People,141,2027-05-24,2027-06-11,2027-05-17,2027-06-04,100
200,Test alarms on wards,Clinical,60,2027-11-08,2027-11-26,2027-11-08,2027-11-26,
