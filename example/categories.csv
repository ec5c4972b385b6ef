category
salary
equipment
participant support
alcohol
lobbying
foreign travel
